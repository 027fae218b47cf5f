part of spreadsheet

// No two of the first columns have the same name, so looking one up finds its own cell.
proof fn cell_is_found(row: csv.Reader, at: Size) {
  require at < first_columns.size <= row.names.size == row.row.size
  require every i, heading in first_columns { row.names[i] == column_name(heading) }
  claim cell_in(row, first_columns[at]) == row.row[at].trim()
}

proof fn number_reads_back(row: csv.Reader, column: Str, most: Int, number: Int) {
  require 1 <= number <= most and cell_in(row, column) == "{number}".trim()
  claim read_number(row, column, most) == number
}

proof fn features_read_back(row: csv.Reader, features: Features) {
  require cell_in(row, "Layout") == features.layout.label.trim()
  require cell_in(row, "Outlook") == features.outlook.label.trim()
  require cell_in(row, "Balcony") == features.balcony.label.trim()
  require cell_in(row, "Noise") == features.noise.label.trim()
  claim read_choice(row, "Layout", Layout.all.map(it => it.label)) == Int(features.layout)
  claim read_choice(row, "Outlook", Outlook.all.map(it => it.label)) == Int(features.outlook)
  claim read_choice(row, "Balcony", Balcony.all.map(it => it.label)) == Int(features.balcony)
  claim read_choice(row, "Noise", Noise.all.map(it => it.label)) == Int(features.noise)
}

proof fn status_reads_back(row: csv.Reader, quote: Quote) {
  require cell_in(row, "Status") == quote.apartment.status.label().trim()
  require cell_in(row, "Price") == "{quote.price}".trim()
  claim read_status(row) == quote.apartment.status

  money.price_reads_back(quote.price)
}
