import ./grid

fn main() {}
