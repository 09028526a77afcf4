fn text_of(pattern: Pattern) -> Text { "{pattern}" }

test text_of {
  :changed("a")                      => "keys that differ only in a"
  :swapped("a", "b")                 => "keys with a and b swapped"
  :repeated("a", "b")                => "keys with a equal to b"
  :same_sum("a", "b")                => "keys with the same a + b"
  :same_difference("a", "b")         => "keys with the same a - b"
  :negated("a", "b")                 => "keys with a and b negated"
  :same_weighted_sum(-397, "b", "a") => "keys with the same -397 * b + a"
}
