// The clubs in her bag. As on any course, the shorter the club, the deeper it digs.
import ./round { Depth }

pub table Club | title: Str | depth: Depth {
  driver       | "driver"   | 1
  iron_2       | "2 iron"   | 2
  iron_3       | "3 iron"   | 3
  iron_4       | "4 iron"   | 4
  iron_5       | "5 iron"   | 5
  iron_6       | "6 iron"   | 6
  iron_7       | "7 iron"   | 7
  iron_8       | "8 iron"   | 8
  iron_9       | "9 iron"   | 9
  wedge        | "wedge"    | 10
}

pub fn called(title: Str) -> Club? { Club.all.first_where(club => club.title == title) }

pub fn cutting(depth: Depth) -> Club {
  claim result.depth == depth

  Club.all[depth - 1]
}

expect called("7 iron") == :iron_7
expect called("putter") is none
