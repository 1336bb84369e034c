fn names(stamped: Text?, given: Text?, target: Text?) -> Text {
  history = ["9", "10", "1"].map(name => Release { name })
  choose(history, stamped, given, target).releases.map(release => release.name).join(" ")
}

test names {
  "9", none, none  => "10 1"
  none, "9", "10"  => "10"
  "10", "10", "1"  => "1"
  "1", none, none  => ""
  "10", none, "10" => ""
}

expect names(none, none, "1") fails NoRoute.no_start
expect names("10", "9", none) fails NoRoute.disputed_start("10", "9")
expect names("8", none, none) fails NoRoute.unknown("8")
expect names("9", none, "8") fails NoRoute.unknown("8")
expect names("1", none, "10") fails NoRoute.backward("1", "10")
