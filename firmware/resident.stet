import ./serial { Serial }

pub type Look = gentleman | lady | robot | cat

// All that's handed from cube to cube. Each cube comes with one resident, so `home` identifies it.
// `destination` is the cube that it has been sent to, whether or not it has got there.
pub data Resident { home: Serial, look: Look, destination: Serial? = none }

pub type Errand = wandering | on_its_way(Serial) | arrived(Serial)

// How its errand stands while it's active in this cube, or in none.
pub fn Resident.errand(self, cube: Serial?) -> Errand {
  destination = @destination else return :wandering
  if destination == cube { :arrived(destination) } else { :on_its_way(destination) }
}

pub fn Resident.is_traveling_in(self, cube: Serial) -> Bool { @errand(cube) is :on_its_way(_) }
