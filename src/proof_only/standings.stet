// The server runs none of this. The query in src/standings.stet reads other harvesters' nearest
// cuts, however long ago. This proves that no list, answer to a declaration or finding tells more
// of them than rule 7 in NOTES.md allows.
part of standings

import /src/rules { Breach, Charge, Load }

// With no license for that section and day, a harvester may learn nothing of its cuts. The list
// doesn't have such a section at all.
pub fn cuts_show_only_as_rests(
  section: SectionFacts,
  last_cut: SeasonId?,
  next_cut: SeasonId?,
  is_cut_in_season: Bool,
  load: Load,
  today: Date,
  is_unlicensed: Bool,
  is_repeat: Bool,
) -> Bool fails nothing {
  claim result

  other = SectionFacts { ..section, last_cut, next_cut, is_cut_in_season }
  if not is_unlicensed and other.known_rest() != section.known_rest() { return true }
  (is_unlicensed or other.view() == section.view())
    and other.answer(load, today, is_unlicensed, is_repeat)
      == section.answer(load, today, is_unlicensed, is_repeat)
}

// The same goes for the breaches that they're told of.
pub fn findings_show_cuts_only_as_rests(
  section: SectionFacts,
  last_cut: SeasonId?,
  next_cut: SeasonId?,
  is_cut_in_season: Bool,
  load: Load,
  today: Date,
  is_unlicensed: Bool,
  is_repeat: Bool,
) -> Bool fails nothing {
  claim result

  other = SectionFacts { ..section, last_cut, next_cut, is_cut_in_season }
  if not is_unlicensed and other.known_rest() != section.known_rest() { return true }
  other.breaches_told(load, today, is_unlicensed, is_repeat)
    == section.breaches_told(load, today, is_unlicensed, is_repeat)
}

type KnownRest = rested | resting_through(Int) | cut_since

// This doesn't call rules.stet, or a mistake there would change what's allowed as well.
fn SectionFacts.known_rest(self) -> KnownRest {
  season = @season_id else return :rested
  if @last_cut is some(cut) and season - cut <= @fallow_seasons {
    return :resting_through(@fallow_seasons + if @is_cut_in_season { season } else { cut })
  }

  if @next_cut is some(cut) and cut - season <= @fallow_seasons { :cut_since } else { :rested }
}

type Answer = accepted(Charge) | refused(Refusal)

fn SectionFacts.answer(
  self,
  load: Load,
  today: Date,
  is_unlicensed: Bool,
  is_repeat: Bool,
) -> Answer {
  :accepted(rules.accept(load, @standing(is_unlicensed), today, is_repeat) catch refusal {
    return :refused(refusal)
  })
}

// Returns none if the found load would be refused.
fn SectionFacts.breaches_told(
  self,
  load: Load,
  today: Date,
  is_unlicensed: Bool,
  is_repeat: Bool,
) -> List<Breach>? {
  found = rules.assess(load, @standing(is_unlicensed), today, is_repeat) catch _ { return none }
  rules.told_to_harvester(found.breaches)
}
