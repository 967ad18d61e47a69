// These read the finished drawing back, to check that it shows what was said.
import test_tabs { BrowserTab, css }
import ../rules/hearing { hear_all }
import ../rules/helpers { conversation, without_repeats }
import ../rules/words { Statement }
import ../screens/player { arrive, arrive_having_said, numbers_in }

with test_tabs

fn drawn(thing: Thing) -> Text { "[data-thing={thing.name}]" }

fn exists(tab: BrowserTab, selector: Str) -> Bool { tab.count(css(selector)) > 0 }

fn frame_of(tab: BrowserTab, thing: Thing) -> Frame {
  placing = numbers_in(tab, "{drawn(thing)}:not(.spare) > .body", "transform")
  Frame { x: placing[0], y: placing[1], width: placing[2] * 100.0, height: placing[2] * 100.0 }
}

fn reading_of(tab: BrowserTab, thing: Thing) -> Int {
  tab.texts(css("[data-thermometer={thing.name}]"))[0].replace("−", "-").to_int()
    else panic("not a number")
}

fn is_shown(tab: BrowserTab, said: Statement) -> Bool {
  (subject, object) = (said.subject, said.object)
  match said.relation {
    :inside if object == :room => exists(tab, "[data-atmosphere={subject.name}]")
    :inside => exists(tab, "{drawn(object)} > {drawn(subject)}")
    :needs => exists(tab, "[data-hose='{object.name} to {subject.name}']")
    :bigger => frame_of(tab, subject).width > frame_of(tab, object).width * 1.33
    :warmer => reading_of(tab, subject) > reading_of(tab, object)
    :fears => tab.count(css("[data-cage={object.name}]")) == max(1, tab.count(css(drawn(object))))
  }
}

test "the drawing shows every statement that wasn't reported" {
  set_time_limit(180s)
  hearing = hear_all(without_repeats(conversation(u32(each(0..12)))))
  tab = arrive(each(People.ollo, People.varrow, People.thrum), hearing.statements)
  for index, said in hearing.statements {
    expect hearing.reports[index] is not none or is_shown(tab, said)
  }
}

test "the drawing has no hose, cage or filling that nobody thought of" {
  tab = arrive_having_said(:ollo, ["you needs host", "feathers inside bed", "room warmer water"])
  expect tab.count(css(".hose")) == 1 and tab.count(css(".cage")) == 0
  expect tab.count(css("[data-thing=bed] > [data-thing]")) == 2 and not exists(tab, drawn(:soup))
  expect tab.texts(css("[data-thermometer]")) == ["−2", "+2", "0"]
}

test "a hose ends on the two things that it joins, and a cage stands round what's feared" {
  tab = arrive_having_said(:ollo, ["lamp needs cat", "you needs host", "cup fears bath"])
  for (end, thing) in [("first", Thing.cat), ("last", Thing.lamp)] {
    nozzle = "[data-hose='cat to lamp'] circle:{end}-of-type"
    frame = frame_of(tab, thing)
    expect frame.x < numbers_in(tab, nozzle, "cx")[0] < frame.right()
    expect frame.y < numbers_in(tab, nozzle, "cy")[0] < frame.bottom()
  }

  bath = frame_of(tab, :bath)
  lid = ["x", "y", "width"].map(
    name => numbers_in(tab, "[data-cage=bath] > rect:first-of-type", name)[0]
  )
  expect bath.x - 10.0 < lid[0] < bath.x and bath.y - 10.0 < lid[1] < bath.y
  expect bath.width < lid[2] < bath.width + 20.0
}
