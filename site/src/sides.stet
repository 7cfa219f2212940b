// The three sides of a door's clock, and the reasons that each can be given.
import json { Json }

// A driver reads the long label, and would take "us" to mean the wrong people.
pub table Side | label: Str             | short_label: Str {
  working      | "Working"              | "Working"
  us           | "Waiting on warehouse" | "On us"
  driver       | "Waiting on driver"    | "On driver"
}

pub table Reason | side: Side | label: Str {
  unloading      | :working   | "Unloading"
  loading        | :working   | "Loading"
  counting       | :working   | "Counting"
  securing       | :working   | "Securing"
  no_forklift    | :us        | "No forklift"
  no_crew        | :us        | "No crew"
  not_staged     | :us        | "Not staged"
  paperwork      | :us        | "Paperwork"
  not_in_cab     | :driver    | "Not in cab"
  no_papers      | :driver    | "No papers"
  trailer_fault  | :driver    | "Bad trailer"
  on_break       | :driver    | "On break"
}

pub Side is Json
pub Reason is Json
