// The scenes that a week is made of.
import ./kitchen { Day, Person, Slight, Subject }

// A friendly moment, which touches a subject all the same.
pub data Kindness { friend: Person, subject: Subject, setting: Text, line: Text }

pub type Scene = slight(Slight) | kindness(Kindness)

pub fn Scene.speaker(self) -> Person {
  match self {
    :slight(slight) => slight.culprit
    :kindness(kindness) => kindness.friend
  }
}

pub fn Scene.subject(self) -> Subject {
  match self {
    :slight(slight) => slight.gripe.subject
    :kindness(kindness) => kindness.subject
  }
}

pub data Week { days: List<List<Scene>> } where days.size == 7

pub fn Week.scenes(self, day: Day) -> [Scene] { @days[Int(day)] }
