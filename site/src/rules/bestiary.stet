// The animals that the engravers knew how to draw. Each faces left on a sheet that's 100 units
// wide and 80 high, and each of its lines is written as the knots that a curve passes through.
import ./geometry { Line, Point, curve_through, point }

// `back_height` is how far the middle of the back is above the middle of the sheet.
pub table Kind    | title: Str        | back_height: F64 {
  horse           | "Walking horse"   | 15.0
  galloping_horse | "Galloping horse" | 14.0
  grazing_horse   | "Grazing mare"    | 23.0
  stag            | "Red deer stag"   | 3.0
  hind            | "Watchful hind"   | 7.0
  bison           | "Steppe bison"    | 23.0
}

// Its name in the middle of a sentence.
pub fn Kind.noun(self) -> Text { @title.lower_ascii() }

// Its points are measured from the middle of the sheet. The back is also the first of the lines.
pub data Sketch { back: Line, shoulder: Point, lines: List<Line> }

// How far apart the points of a sketch's lines are.
const spacing = 1.0

// Each row is a name, which is only there for the reader, and then a line's knots.
data Notes { shoulder: Str, rows: Str }

table notes_on(kind: Kind) -> Notes {
  :horse           => horse
  :galloping_horse => galloping_horse
  :grazing_horse   => grazing_horse
  :stag            => stag
  :hind            => hind
  :bison           => bison
}

const horse = Notes {
  shoulder: "37,35",
  rows: """
    back      15,14 23,13 32,17 41,23 52,26 64,24 75,22 84,25 88,31
    head      15,14 11,19 6,27 2,33 2.5,37 6,38 10,35 16,33 20,28
    chest     18,32 23,35 26,42 29,48
    foreleg   29,48 27,54 22,59 21,67 18,71 23,72 25,67 26.5,61 33,55 37,50
    foreleg   35,55 37,61 37.5,68 36,72 41,72 41.5,67 41.5,60 43,55
    belly     39,52 48,56 59,56 68,51 72,46
    hindleg   88,31 88,40 85.5,48 88,55 91,59 91,67 92,72 87,72 87,67 85,60 78,54 72,46 71,39
    hindleg   69,52 73.5,58 72,66 69,71 74,72 76,67 79,60 78,55
    tail      86,27 93,29 97,38 99,51
    tail      90,33 93,41 94,51
    ear       14,14 13.5,8 18,12
    eye       11.5,23 13,21.5 15,22.5
    mane      20,9 27,9 35,13 43,21
    shoulder  39,29 41,37 38,45
    """,
}

const galloping_horse = Notes {
  shoulder: "38,36",
  rows: """
    back      15,17 23,16 32,20 41,25 51,27.5 61,26 70,24 78,26 82,31
    head      15,17 10,21 5,26 1,30 1.5,34 5,34.5 10,32.5 15,32 19,28
    chest     18,31 23,34 26,40 28,44
    foreleg   28,44 22,46 15,47 9,53 4,55 6,59 11,56.5 17,51.5 25,51 35,49
    foreleg   28,52 23,57 24,61 30,66 34,68 35,64 31,62 29,58.5 35,55 39,51
    belly     38,50 47,53 57,52 65,48 68,44
    hindleg   82,31 83,38 83,44 88,48 92,50 96,57 100,61 96,63 92,58 88,54 78,51 70,46 66,38
    hindleg   67,48 72,55 78,59 81,65 84,70 88,68 85,63 82,56 78,52
    tail      80,27 86,23 93,24 100,21
    tail      83,30 89,28.5 95,30 100,28
    ear       14,17 15,11 18.5,15.5
    eye       10.5,25 12,23.5 14,24.3
    mane      22,14 26,10
    mane      27,15.5 31.5,11.5
    mane      32,18 37,14
    mane      36.5,20.5 42,17
    mane      41,23 46,20.5
    shoulder  40,31 41.5,38 38,45
    """,
}

const grazing_horse = Notes {
  shoulder: "39,29",
  rows: """
    back      11,41 17,30 27,21 39,16 51,18 63,16 74,14 83,17 87,24
    head      11,41 8,48 6.5,56 5,63 8,66 12,64 14,58 19,53 20,47
    chest     20,50 24,44 30,41 34,43
    foreleg   33,38 34,46 33,55 32,63 29.5,67 35,67.5 36,62 38,55 41,44
    foreleg   42,47 44,55 46,63 45,67.5 50,67 50,62 48.5,55 48.5,49
    belly     42,44 50,48.5 60,49 68,45 72,39
    hindleg   87,24 87,33 84.5,42 86,50 89,54 88.5,62 89,67.5 84,67.5 84.5,62 83,55 77,48 72,39 71,31
    hindleg   69,46 73,53 71.5,62 68.5,66.5 74,67.5 75.5,62 78.5,55 77,49
    tail      85,19 92,22 95,33 99,45
    tail      89,26 91,36 94,48
    ear       10,42 4.5,37 11,38
    eye       10.5,50.5 12,48.5 14,49
    mane      13,34 9,30.5
    mane      16.5,28 12.5,24
    mane      21,23.5 17.5,19
    mane      26,19.5 23.5,15
    mane      31.5,16.5 30,12
    shoulder  41,23 44,31 42,39
    """,
}

const stag = Notes {
  shoulder: "42,45",
  rows: """
    back      24,25 29,30 36,35 44,35.5 55,37.5 68,36 78,36.5 84,41
    head      24,25 19,24 14,26.5 8,29 8,32 13,33 19,33.5
    chest     19,33.5 23,41 28,49 34,55
    foreleg   34,55 33,63 30,72 27,78 31,78 34,71 37.5,63 41,54
    foreleg   41,59 44,66 45,74 45,79 48.5,78 48.5,72 47.5,65 47.5,59
    belly     42,57 52,58.5 62,56.5 69,52
    hindleg   84,41 85,48 83,55 86,61 90,64 91,72 92,79 88.5,78.5 87.5,72 85,66 77,60 70,53 68,46
    hindleg   68,55 72,63 69,72 66,78 70,78 73,71 77,64 76,60
    tail      82,38 88,37 90,41 86,42
    ear       26,25 33,22 34,24 29,28
    eye       16,28.5 17.5,27.3 19.5,28
    antler    23,23 28,16 37,11 46,8 53,2
    tine      28,16 26,10 27,5
    tine      36,11.5 36,6 39,1
    tine      45,8.5 51,10 57,8
    antler    20,23 17,16 17,9 20,2
    tine      18.5,20 12,20 8,16
    tine      17,13 12,10 10,5
    shoulder  43,40 45,46 43,51
    """,
}

const hind = Notes {
  shoulder: "33,42",
  rows: """
    back      29,21 30,27 35,32 45,33.5 57,33 70,31 79,33 84,39
    head      21,13 25,9.5 31,10 37,13.5 43,16 42.5,19.5 36,20 29,21 26,19
    chest     21,13 19.5,22 19,33 21,43 26,51
    foreleg   26,51 26.5,61 26,71 24,78 28,78 29.5,71 31,61 34,50
    foreleg   22,46 15,52 13,56 17,63 21,67 22.5,64 19.5,60 18.5,56 25,52
    belly     35,53 46,55 58,53 67,48
    hindleg   84,39 84,47 81,54 84,60 88,63 88,71 89,78 85,78 84.5,71 82.5,65 75,58 68,49 67,41
    hindleg   66,51 70,61 68,70 65,77.5 69,78 71.5,71 75,63 74,58
    tail      81,34 87,31 90,33 85,38
    ear       22,12 16,8 14,2 20,4.5 24,9.5
    ear       26,9 26,4 29,0.5 30.5,5 29.5,9
    eye       29.5,14 31.5,13 33,14.7
    shoulder  35,37 37,42 35.5,47
    """,
}

const bison = Notes {
  shoulder: "37,30",
  rows: """
    back      14,26 20,18 28,11 38,9 49,13 61,19 74,21 85,24 90,31
    head      14,26 9,31 7,38 4,45 5,49 10,50.5
    beard     10,50.5 11,57 13,61 16,55 21,50 23,42
    chest     20,53 25,58 31,59
    foreleg   31,55 32,62 32,68 30,72 36,72 37,67 39,61 42,53
    foreleg   42,59 45,65 44.5,71.5 50,71.5 49.5,65 49.5,58
    belly     43,57 54,57 65,53 72,48
    hindleg   90,31 90,40 87.5,48 89,55 92,59 91,67 92,72 86,72 86.5,66 84.5,60 78,55 72,47 72,39
    hindleg   69,53 73,60 71.5,67 69,71.5 75,72 76.5,66 79,60 78,56
    tail      88,27 94,26 98,33 97,42 99,48
    horn      15,32 19,29 19,24 15,18
    horn      10,29 6,26 5,21 8,17
    eye       11.5,38 13,36.5 15,37.5
    shoulder  45,20 48,32 44,46
    fur       27,18 25,25
    fur       33,15 31,23
    fur       39,15 38,23
    fur       28,43 27,51
    fur       34,42 33,50
    """,
}

pub fn sketch_of(kind: Kind) -> Sketch {
  Notes { shoulder, rows } = notes_on(kind)
  lines = rows.lines().map(row => curve_through(row.words().list()[1..].map(knot), spacing))
  Sketch { back: lines[0], shoulder: knot(shoulder), lines }
}

fn knot(text: Str) -> Point {
  [x, y] = text.split(',').list().filter_map(part => part.to_float()) else {
    panic("a knot is written as x,y")
  }

  point(x - 50.0, y - 40.0)
}
