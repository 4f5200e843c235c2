// What the bill says about each musician.
import ./band { Solo, beats_per_bar }
import ./chart { Bar }
import ./evening { Evening, clock_time }
import ./musician { Musician, bassist }
import ./network { Cottage }
import ./railway { beats_per_section }

// The bars from `start` up to, but not including, `end`.
pub data Spell { start: Int, end: Int }

// Each unbroken run of the bars that pass the test.
pub fn spells(bars: [Bar], passes: fn(Bar) -> Bool) -> List<Spell> {
  var found = List<Spell>()
  for index, bar in bars {
    if not passes(bar) { continue }
    if found.last()?.end == index {
      found[found.size - 1].end += 1
    } else {
      found.push(Spell { start: index, end: index + 1 })
    }
  }

  found
}

spec fn takes_over(bar: Bar, solo: Solo) -> Bool {
  bar.soloist is some(soloist) and soloist != solo.musician
}

// Who takes over the solo on the chart, unless its player is to have the next one too.
pub fn next_soloist(solo: Solo, chart: [Bar], next_bar: Size) -> Musician? {
  claim if result is some(next) {
    any i in next_bar..chart.size {
      chart[i].soloist == next
        and next != solo.musician
        and every earlier in next_bar..i { not takes_over(chart[earlier], solo) }
    }
  } else {
    every i in next_bar..chart.size {
      i * beats_per_bar > solo.ends or not takes_over(chart[i], solo)
    }
  }

  // A solo is cut short if its player leaves.
  for i in next_bar..chart.size {
    if i * beats_per_bar > solo.ends { break }
    if chart[i].soloist is some(next) and next != solo.musician { return next }
  }

  none
}

pub table Activity | words: Str {
  soloing          | "Soloing"
  playing          | "Playing"
  asked            | "Asked"
  stranded         | "Stranded"
  unpacking        | "Unpacking"
  traveling        | "On the way"
  held             | "At a signal"
  leaving          | "Going home"
  resting          | "At home"
  awaiting_train   | "Train at"
  no_line          | "No line"
  no_halt          | "No halt"
}

// What pressing a name does.
pub type Press = ask | take_back

// `journey` is in minutes, and leaves out any wait at a signal.
pub data Entry {
  musician: Musician,
  activity: Activity,
  journey: Int?,
  first_train: Int = 0,
  press: Press? = none,
}

pub fn Entry.words(self) -> Text {
  if @activity != :awaiting_train { return @activity.words }
  "{@activity.words} {clock_time(@first_train)}"
}

pub fn entries(evening: Evening) -> List<Entry> {
  network = evening.service.network
  activity: Activity = if evening.band.solo?.musician == bassist { :soloing } else { :playing }
  var found: List<Entry> = [Entry { musician: bassist, activity, journey: none }]
  for cottage in network.cottages {
    journey = network.route_for(cottage).map(route => (route.size - 1) * beats_per_section)
    found.push(Entry {
      musician: cottage.tenant,
      activity: activity_of(evening, cottage),
      journey,
      first_train: first_train_for(evening, cottage),
      press: press_for(evening, cottage.tenant),
    })
  }

  found
}

fn press_for(evening: Evening, musician: Musician) -> Press? {
  if evening.band.is_asked(musician) { return :take_back }
  if evening.can_ask(musician) { :ask } else { none }
}

fn first_train_for(evening: Evening, cottage: Cottage) -> Int {
  evening.service.timetable(cottage.halt else return 0).first_train
}

fn activity_of(evening: Evening, cottage: Cottage) -> Activity {
  service = evening.service
  villager = service.villager(cottage.tenant) else panic("every cottage has a villager")
  has_line = service.halt_of(cottage.tenant) is not none
  match villager.place {
    :at_session if evening.band.solo?.musician == cottage.tenant => :soloing
    :at_session if not has_line => :stranded
    :at_session if evening.band.is_asked(cottage.tenant) => :asked
    :at_session => if evening.band.has(cottage.tenant) { :playing } else { :unpacking }
    :riding_out(halt) if service.railway.train(halt)?.is_held_at_signal() == true => :held
    :riding_out(_) => :traveling
    :riding_home(_) => :leaving
    :home if has_line and evening.now < first_train_for(evening, cottage) => :awaiting_train
    :home if has_line => :resting
    :home => if cottage.halt is none { :no_halt } else { :no_line }
  }
}
