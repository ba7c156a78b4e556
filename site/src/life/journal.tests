test "each piece of a larva's news has its own note" {
  (news, text) = each(
    (News.settled, "Moss began a pit."),
    (:left(:hunger), "Moss went hungry, and left its pit."),
    (:left(:repairs), "Moss tired of repairs, and left its pit."),
    (:caught, "Moss caught an ant."),
    (:molted, "Moss grew, and is widening its pit."),
    (:pupated, "Moss spun a cocoon."),
    (:emerged, "Moss emerged, and flew away."),
  )
  var journal = Journal()
  journal.note(90, "Moss", :did(news))
  expect journal.notes == [Note { id: 1, ticks: 90, text }]
}
