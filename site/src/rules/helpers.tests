import ./feed { Input }

pub fn input(buttons: Str, arrival: Int) -> Input? { Input { buttons, arrival } }
