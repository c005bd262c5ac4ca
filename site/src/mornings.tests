// Takes the steps of a morning in any order, and holds the page against a plain list of what each
// gauge should have. The list follows the owner's words, and shares no rule with the program.
import random
import test_tabs { BrowserTab, css, open_tab, role }
import ./examples { Example }
import ./helpers { bulletin, choose, marked, notice }

with test_tabs

// Steps go to the last four gauges, so that they often meet.
type Place = Int where 8 <= it < 12

table Typed | text: Str {
  blank     | ""
  dry       | "0"
  wet       | "9.2"
  trace     | "Tr"
  word      | "nil"
}

type Step =
  | enter(Place, Typed)
  | paste_column(Place, Typed)
  | paste_named(Place, Typed)
  | switch(Place)
  | nudge(Place)
  | clear
  | example(Example)
  | remove_examples
  | start_over
  | reload

fn draw_step(edit rng: random.Rng) -> Step {
  (place, typed) = (Place(8 + rng.below(4)), Typed.all[rng.below(Typed.all.size)])
  steps: List<Step> = [
    :enter(place, typed),
    :paste_column(place, typed),
    :paste_named(place, typed),
    :switch(place),
    :nudge(place),
    :clear,
    :example(Example.all[rng.below(Example.all.size)]),
    :remove_examples,
    :start_over,
    :reload,
  ]
  steps[rng.below(steps.size)]
}

// A blank is nobody's.
data Line { entry: Text = "", is_on: Bool = true, is_hers: Bool = false }

fn Line.counts(self) -> Bool { @is_on and @entry != "" and @entry != "nil" }
fn Line.is_example(self) -> Bool { @entry != "" and not @is_hers }

fn Line.write(edit self, entry: Str, is_hers: Bool) {
  @entry = entry
  @is_hers = is_hers and entry != ""
}

fn opening_lines() -> List<Line> { after(List.filled(12, Line {}), :example(:town_storm)) }

fn after(take lines: List<Line>, step: Step) -> List<Line> {
  match step {
    :enter(place, typed) | :paste_named(place, typed) => lines[place].write(typed.text, true)
    :paste_column(top, typed) => for place in top..12 { lines[place].write(typed.text, true) }
    :switch(place) => lines[place].is_on = not lines[place].is_on
    :clear => for edit line in lines { line.write("", true) }
    :example(example) => for i, entry in example.entries.split(',').list() {
      lines[i].write(entry, false)
    }
    :remove_examples => if lines.any(line => line.is_example() and line.counts()) {
      for edit line in lines {
        if line.is_example() { line.entry = "" }
      }
    }
    :start_over => return opening_lines()
    :nudge(_) | :reload => {}
  }

  lines
}

fn perform(tab: BrowserTab, step: Step, has_own: Bool) {
  names = tab.texts(css(".name"))
  match step {
    :enter(place, typed) => {
      tab.type("Rain at {names[place]}", typed.text)

      // All that's typed before she leaves the field is one step.
      tab.press("tab")
    }
    :paste_column(top, typed) =>
      tab.paste("Rain at {names[top]}", "{typed.text}\n".repeat(12 - top))
    :paste_named(place, typed) => tab.paste("Rain at Mandi", "{names[place]}\t{typed.text}")
    :switch(place) => tab.click("{names[place]} is on")
    :nudge(place) => tab.press_in("{names[place]} on the map", "shift+up")
    :clear => if tab.is_enabled("Clear this day") { tab.click("Clear this day") }
    :example(example) => {
      choose(tab, example.label)
      expect tab.is_visible("Replace them") == has_own
      if has_own { tab.click("Replace them") }
    }
    :remove_examples => if notice(tab) != "" { tab.click("Remove the example's readings") }
    :start_over => {
      choose(tab, "Start over…")
      tab.click(role(:button, "Start over"))
    }
    :reload => tab.reload()
  }
}

fn expect_shown(tab: BrowserTab, lines: [Line]) {
  (names, shares, marks) = (tab.texts(css(".name")), helpers.shares(tab), marked(tab))
  for i, line in lines {
    expect tab.is_checked(css("tbody tr:nth-of-type({i + 1}) [role=switch]")) == line.is_on
    expect tab.value(css("#reading-{i + 1}")) == line.entry
    expect shares[i].ends_with("%") == line.counts()
    expect (shares[i] == "switched off") == not line.is_on
    expect marks.has(names[i]) == line.is_example()
  }

  counting = lines.count(line => line.is_example() and line.counts())
  if counting == 0 {
    expect notice(tab) == "" and bulletin(tab)[0].starts_with("Meghavali district, 1 March 2027: ")
  } else {
    expect notice(tab).starts_with("{counting} example reading")
    expect bulletin(tab)[0].starts_with("EXAMPLE: {counting} reading")
  }
}

test "after any steps, each gauge is as she left it, and an example's readings are pointed out" {
  set_time_limit(120s)
  tab = open_tab("/")
  var rng = random.new(each(0..12)), lines = opening_lines()
  for _ in 0..20 {
    (step, is_undone) = (draw_step(edit rng), rng.below(3) == 0)
    before = copy lines
    perform(tab, step, lines.any(line => line.is_hers))
    lines = after(lines, step)
    if is_undone and lines != before {
      tab.click("Undo")
      expect_shown(tab, before)
      tab.click("Redo")
    }

    expect_shown(tab, lines)
  }
}
