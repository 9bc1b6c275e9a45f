// A run's place in its script. It's kept outside the run, so that it outlasts a crash.

pub type Place = before_first_line | during_line(Int) | after_last_line

pub shared port Progress = Bookmark { reach, place }

default Progress = Bookmark {}

pub type Bookmark { latest: Place = :before_first_line }

pub fn Bookmark.reach(edit self, place: Place) { @latest = place }

pub fn Bookmark.place(self) -> Place { @latest }
