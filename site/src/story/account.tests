import ../rules/helpers { conversation, say }
import ./peoples { People }

test "a fact that was deduced and then said is one conclusion, with both sources" {
  home = People.ollo.build_home([say("lamp inside you"), say("you bigger lamp")])
  conclusions = account_for(:lamp, home).conclusions.filter(it => it.fact == say("you bigger lamp"))
  expect conclusions.map(it => it.marks.join(" ")) == ["1 2"]
}

test "every source is used by a conclusion, and every mark names a source" (
  people: People,
  seed: u32,
) {
  home = people.build_home(conversation(seed))
  for thing, _ in home.room.furnishings {
    account = account_for(thing, home)
    marks = account.sources.map(source => source.mark)
    expect not marks.is_empty() and Set.of(marks).size == marks.size
    expect Set.of(account.conclusions.flat_map(it => it.marks)) == Set.of(marks)
    expect marks.all(it => it[0] is '1'..='9' | 'A'..='Z')
  }
}
