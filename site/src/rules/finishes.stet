// The drying times that a job starts with. They're made up, and each car's can be changed.
import ./cars { Drying }
import ./clock { hour }

pub table Finish | title: Str | drying: Drying {
  solid          | "Solid"    | Drying { to_move: 3 * hour / 2, to_harden: 6 * hour }
  metallic       | "Metallic" | Drying { to_move: 2 * hour, to_harden: 12 * hour }
  pearl          | "Pearl"    | Drying { to_move: 3 * hour, to_harden: 24 * hour }
}
