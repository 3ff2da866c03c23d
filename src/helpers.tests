// Lets tests name crossings as a player does.
import ./grid { Crossing }

pub fn at(name: Str) -> Crossing { Crossing.named(name) else panic("not a crossing") }

pub fn places(names: Str) -> List<Crossing> { names.words().map(name => at(name)) }

pub fn line(corners: Str) -> List<Crossing> { grid.line_through(places(corners)) }
