// Each kind of animal has its own color, and no panel has a kind twice.
import ../rules/bestiary { Kind }

// The chalk shows on the dark wall, and the ink on paper.
pub data Crayon { chalk: Literal, ink: Literal }

pub table crayon_for(kind: Kind) -> Crayon {
  :horse           => Crayon { chalk: "#ffe066", ink: "#8a5a0c" }
  :galloping_horse => Crayon { chalk: "#fff8ec", ink: "#2a211b" }
  :grazing_horse   => Crayon { chalk: "#e6b3ff", ink: "#63365f" }
  :stag            => Crayon { chalk: "#8fd0ff", ink: "#2b4d69" }
  :hind            => Crayon { chalk: "#9ff0b8", ink: "#3f5e38" }
  :bison           => Crayon { chalk: "#ff7a6b", ink: "#9c2f1c" }
}

// On the wall, only these colors tell one animal's tracing from another's.
test "no two kinds have the same chalk" (one: Kind, other: Kind) {
  expect one == other or crayon_for(one).chalk != crayon_for(other).chalk
}
