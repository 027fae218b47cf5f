// What makes one apartment at least as good as another.
import ./apartment { Apartment, Balcony, Layout, Noise, Outlook }

pub table Feature | label: Str {
  floor           | "Floor"
  area            | "Area"
  layout          | "Layout"
  outlook         | "Outlook"
  balcony         | "Balcony"
  noise           | "Noise"
}

// Only the features in `ranked` are compared. `outlooks` has each outlook once, the best first.
pub data Ranking {
  ranked: List<Feature> = [:floor, :area, :layout, :outlook, :balcony, :noise],
  outlooks: List<Outlook> = [:harbor, :park, :skyline, :street, :wall],
} where outlooks.size == Outlook.all.size and Outlook.all.all(outlook => outlooks.has(outlook))

// How good an apartment is at one feature. More is better.
pub fn Ranking.level(self, feature: Feature, apartment: Apartment) -> Int {
  // The orders are written out here, so that moving a row of a feature's table can't change them.
  spec its = apartment.features
  claim match feature {
    :floor => result == apartment.floor
    :area => result == its.area
    :layout => [Layout.studio, :one_bed, :two_bed, :three_bed, :penthouse].get(result) == its.layout
    :outlook => @outlooks.get(-result) == its.outlook
    :balcony => [Balcony.no_balcony, :balcony, :terrace].get(result) == its.balcony
    :noise => [Noise.loud, :moderate, :quiet].get(result) == its.noise
  }

  features = apartment.features
  match feature {
    :floor => apartment.floor
    :area => features.area
    :layout => Int(features.layout)
    :outlook => -(@outlooks.find(features.outlook) else panic("every outlook is ranked"))
    :balcony => Int(features.balcony)
    :noise => Int(features.noise)
  }
}

pub fn Ranking.is_at_least_as_good(self, one: Apartment, other: Apartment) -> Bool {
  claim result == every feature in @ranked { @level(feature, one) >= @level(feature, other) }

  @ranked.all(feature => @level(feature, one) >= @level(feature, other))
}

// As in "Floor 12" or "Terrace".
pub fn Feature.describe(self, apartment: Apartment) -> Text {
  features = apartment.features
  match self {
    :floor => "Floor {apartment.floor}"
    :area => "{features.area} m²"
    :layout => features.layout.label
    :outlook => features.outlook.label
    :balcony => features.balcony.label
    :noise => features.noise.label
  }
}
