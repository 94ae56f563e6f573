// The claims about pairing take these comparisons as given, so they're pinned down here.

test "a missing name is shared with nothing" {
  blank = Label("", each("", " "), each("", " "))
  other = each(blank, Label("1", "Plan", "Oak,"))
  expect not (blank.shares_uid(other) or blank.shares_title(other) or blank.shares_room(other))
  expect not (other.shares_uid(blank) or other.shares_title(blank) or other.shares_room(blank))
}

test "a title is compared without regard to case, and a UID exactly" {
  expect Label("", "Café", "").shares_title(Label("", "CAFE\u{301}", ""))
  expect not Label("", "Plan", "").shares_title(Label("", "Plan B", ""))
  expect Label("a", "", "").shares_uid(Label("a", "", ""))
  expect not Label("a", "", "").shares_uid(Label("A", "", ""))
}

fn is_elsewhere(meeting: Str, booking: Str) -> Bool {
  Label("", "Plan", meeting)
    .is_elsewhere_than(Label("", "Plan", booking), Set.of(["", "oak", "elm"]))
}

test is_elsewhere {
  "Elm", "Oak"             => true
  "Video call; ELM", "Oak" => true
  "Elm, Oak", "Oak"        => false
  "Video call", "Oak"      => false
  "", "Oak"                => false
  "Elm", ""                => false
}
