// The question before reopening, which is asked of one apartment or of a range of floors.
import widgets/dialog
import widgets/toasts
import ../rules/apartment { Selection }
import ../rules/questions
import ../rules/wording
import ../work

pub fn ask_to_reopen(selection: Selection) {
  seen = copy work.current
  count = seen.tower.count_published_in(selection)
  if count == 0 {
    return toasts.show(
      "There's no published price to reopen for {wording.selection(selection)}.",
      kind: :warning,
    )
  }

  is_sure = await dialog.confirm(
    questions.reopen_title(selection),
    detail: questions.reopen_detail(count),
    accept: "Reopen",
    is_destructive: true,
  )
  if is_sure and not work.reopen(seen, selection) {
    toasts.show(
      "Your work changed while you were being asked, so nothing was reopened.",
      kind: :warning,
    )
  }
}
