test "a search's limits have to be known ones, with numbers in range" {
  limits = each(
    "size",
    "size 0",
    "size -1",
    "size two",
    "size 99999999999999999999",
    "seconds 0",
    "seconds 3601",
    "depth 2",
  )
  expect parse("search shop db {limits}") fails Refusal.usage(_)
}

expect parse(" show\tshop ") == :show("shop")
expect parse("show") fails Refusal.usage("show MODEL")
expect parse("SHOW shop") fails UnknownCommand {}
