import ./place { every_shire }
import ./samples { duck_pond_code, random_design }

test "each kind of ending names its place" {
  expect link_of("shire=1") == :to(:shire(0), []) and link_of("shire=12") == :to(:shire(11), [])
  expect link_of("uncharted=0") == :to(:uncharted(0), [])
  expect link_of("uncharted=999999999") == :to(:uncharted(999_999_999), [])
  expect link_of("land={duck_pond_code}") is :to(:handmade(pond), [])
    and pond.level.title == "Duck Pond"
  for day in ["2027-03-01", "2028-02-29", "0001-01-01", "9999-12-31"] {
    expect link_of("day={day}") is :to(place, []) and place.region() == "Land of {day}"
    expect link_of("day={day}") is :to(place, []) and place.level().days >= 8
  }
}

test "each wind has its capital, first to last" {
  winds: List<Wind> = [:north, :east, :south, :west, :east]
  expect ending_for(:shire(11), winds) == "shire=12&winds=NESWE"
  expect link_of("shire=12&winds=NESWE") == :to(:shire(11), winds)
}

test "an ending names its place and its winds" (
  date: Date,
  number: u32,
  seed: u16,
  winds: List<Wind>,
) {
  others = [:daily(date), :uncharted(number % seed_count), Place.handmade(random_design(seed))]
  for place in every_shire + others {
    expect link_of(ending_for(place, [])) == :to(place, [])
    expect link_of(ending_for(place, winds)) == :to(place, winds)
  }
}

test "an ending that's malformed or out of range is broken" {
  ending = each(
    "shire=",
    "shire=0",
    "shire=13",
    "shire=-1",
    "shire=+1",
    "shire=01",
    "shire=1.0",
    "shire=1=1",
    "shire=%31",
    "shire=-9223372036854775808",
    "day=",
    "day=2027-02-30",
    "day=2027-3-1",
    "uncharted=-1",
    "uncharted=-0",
    "uncharted=1000000000",
    "uncharted=99999999999999999999",
    "land=",
    "land=湖",
    "land={duck_pond_code}=",
    "land={"A".repeat(401)}",
    "shire=13&winds=E",
    "shire=&winds=E",
    "shire=1&",
    "shire=1&winds",
    "shire=1&winds=",
    "shire=1&winds=e",
    "shire=1&winds=EX",
    "shire=1&winds=E E",
    "shire=1&winds=%45",
    "shire=1&winds=É",
    "shire=1&winds=E&",
    "shire=1&winds=E&winds=E",
    "shire=1&Winds=E",
    "shire=1&from=mail",
  )
  expect link_of(ending) == :broken
}

test "an ending that names no kind of place isn't a link" {
  expect link_of(each("", "top", "shire", "shires=1", "Shire=1", "=1", "x=shire=1")) == :other
  expect link_of(each("winds=E", "shire&winds=E", "&shire=1", "winds=E&shire=1")) == :other
}

test "Duck Pond's link is broken if it's cut short at any point" {
  for size in 0..duck_pond_code.size { expect link_of("land={duck_pond_code[..size]}") == :broken }
}
