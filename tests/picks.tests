// The casts and limits that tests draw as their parameters.
import retell { Participant }
import ./people { admins, alex, bot, dana, james, mia, sam, team }

// Only James and Sam go by "he", and only the bot goes by "it". Sam is in both groups.
pub const pool: List<Participant> = [dana, mia, sam, james, alex, bot, team, admins]

pub type Pick = Int where 0 <= it < 8

// Those who fill one role.
pub data Picks { first: Pick, others: List<Pick> }

pub fn Picks.participants(self) -> List<Participant> {
  ([@first] + @others).map(pick => pool[pick])
}

pub fn Picks.one_or_two(self) -> List<Participant> {
  @participants().first_items(1 + @others.size % 2)
}

pub type Unlisted = Int where 0 <= it <= 2
pub data Crowd { picks: Picks, unlisted: Unlisted }

pub fn Crowd.listed(self) -> List<Participant> { @picks.participants() }

pub type SmallLimit = Int where 1 <= it <= 3
