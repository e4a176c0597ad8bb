// Says, for claims, how much of a pixel or a block a caption covers.

// How much of a pixel or a block the letters cover, and how much they cover with their outline.
pub spec data Cover { letters: Int = 0, outlined: Int = 0 }

pub spec fn Cover.is_valid(self) -> Bool { 0 <= @letters <= @outlined <= 255 }

// Where two shapes meet, the more solid one wins.
pub spec fn Cover.joined(self, other: Cover) -> Cover {
  Cover { letters: max(@letters, other.letters), outlined: max(@outlined, other.outlined) }
}

pub spec fn Cover.is_in_thirds(self) -> Bool {
  is_whole_thirds(@letters) and is_whole_thirds(@outlined)
}

pub spec fn is_whole_thirds(level: Int) -> Bool { level is 0 | 85 | 170 | 255 }

// Four pixels that share a color. `Block {}` is one that no letter or outline touches.
pub spec data Block {
  upper_left: Cover = Cover {},
  upper_right: Cover = Cover {},
  lower_left: Cover = Cover {},
  lower_right: Cover = Cover {},
}

pub spec fn Block.over(self, other: Block) -> Block {
  if self == Block {} { other } else { self }
}

pub spec fn Block.average(self) -> Cover {
  (a, b, c, d) = (@upper_left, @upper_right, @lower_left, @lower_right)
  Cover {
    letters: (a.letters + b.letters + c.letters + d.letters + 2) / 4,
    outlined: (a.outlined + b.outlined + c.outlined + d.outlined + 2) / 4,
  }
}

pub spec fn Block.most_solid_letter(self) -> Int {
  max(
    max(@upper_left.letters, @upper_right.letters),
    max(@lower_left.letters, @lower_right.letters),
  )
}

pub spec fn Block.hides_picture(self) -> Bool {
  @upper_left.outlined == 255
    and @upper_right.outlined == 255
    and @lower_left.outlined == 255
    and @lower_right.outlined == 255
}

pub spec fn Block.has_no_letter(self) -> Bool {
  @upper_left.letters == 0
    and @upper_right.letters == 0
    and @lower_left.letters == 0
    and @lower_right.letters == 0
}
