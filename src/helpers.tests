import ./yard { Spot }

pub fn at(name: Str) -> Spot { Spot.parse(name) else panic("no such square") }
