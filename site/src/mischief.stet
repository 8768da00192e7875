import ./catalog { Book }
import ./network { Carrier }
import ./province { Place, Road }

// What someone who's playing with the simulation can make happen.
pub type Mischief =
  | blizzard(Road)
  | wish(school: Place, book: Book)
  | wipe(Carrier)
  | resize(carrier: Carrier, megabytes: Size)

// The sizes that one drive can be changed to, in megabytes.
pub const sizes_to_try: List<Size> = [32, 64, 112, 192]
