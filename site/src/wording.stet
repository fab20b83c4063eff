// Phrases that several views share.
import ./rules/court { CourtNumber }
import ./rules/play { Play }
import ./rules/realm { Courtier, Realm }

// Such as "Duchy no. 77".
pub fn name_court(realm: Realm, number: CourtNumber) -> Text { "{realm.title} no. {number}" }

// Such as "the Jester, the Duchess and the Bishop".
pub fn name_all(courtiers: [Courtier], conjunction: Str = "and") -> Text {
  names = courtiers.map(courtier => "the {courtier.title}")
  last = names.last() else return "nobody"
  if names.size == 1 { last } else { "{names[..names.size - 1].join(", ")} {conjunction} {last}" }
}

// Such as "22 trials and 2 audiences", or just "22 trials".
pub fn trials_and_audiences(play: Play) -> Text {
  trials = play.reign.trials.size.with_noun("trial", "trials")
  if play.counsel.audiences == 0 { return trials }
  "{trials} and {Int(play.counsel.audiences).with_noun("audience", "audiences")}"
}

expect name_all([]) == "nobody"
expect name_all([Courtier.bishop]) == "the Bishop"
expect name_all(Courtier.all[..3], conjunction: "or") == "the Jester, the Duchess or the Bishop"
