// These read the finished drawing back, to check that it shows what was said.
import test_tabs { BrowserTab, css }
import ../rules/hearing { hear_all }
import ../rules/helpers { conversation }
import ../rules/words { Statement }
import ../screens/player { arrive, arrive_having_said }

with test_tabs

fn drawn(thing: Thing) -> Text { "[data-thing={thing.name}]" }

fn exists(tab: BrowserTab, selector: Str) -> Bool { tab.count(css(selector)) > 0 }

fn scale_of(tab: BrowserTab, thing: Thing) -> F64 {
  transform =
    tab.attribute(css("{drawn(thing)}:not(.spare) > .body"), "transform") else panic("no transform")
  (_, some(rest)) = transform.cut_text("scale(") else panic("no scale")
  rest.cut(')').0.to_float() else panic("not a number")
}

fn reading_of(tab: BrowserTab, thing: Thing) -> Int {
  tab.texts(css("[data-thermometer={thing.name}]"))[0].replace("−", "-").to_int()
    else panic("not a number")
}

fn is_shown(tab: BrowserTab, said: Statement) -> Bool {
  (subject, object) = (said.subject, said.object)
  match said.relation {
    :inside if object == :room => exists(tab, "[data-atmosphere={subject.name}]")
    :inside => exists(tab, "{drawn(object)} > {drawn(subject)}")
    :needs => exists(tab, "[data-hose='{object.name} to {subject.name}']")
    :bigger => scale_of(tab, subject) > scale_of(tab, object) * 1.33
    :warmer => reading_of(tab, subject) > reading_of(tab, object)
    :fears => tab.count(css("[data-cage={object.name}]")) == max(1, tab.count(css(drawn(object))))
  }
}

test "the drawing shows every statement that wasn't reported" {
  set_time_limit(180s)
  hearing = hear_all(conversation(u32(each(0..12))))
  tab = arrive(each(People.ollo, People.varrow, People.thrum), hearing.statements)
  for index, said in hearing.statements {
    expect hearing.reports[index] is not none or is_shown(tab, said)
  }
}

test "the drawing has no hose, cage or filling that nobody thought of" {
  tab = arrive_having_said(:ollo, ["you needs host", "feathers inside bed", "room warmer water"])
  expect tab.count(css(".hose")) == 1 and tab.count(css(".cage")) == 0
  expect tab.count(css("[data-thing=bed] > [data-thing]")) == 2 and not exists(tab, drawn(:soup))
  expect tab.texts(css("[data-thermometer]")) == ["−2", "+2", "0"]
}
