// The look that the dials ask for: each period's fonts, which of them a headline has, and how wide
// the lead is. Sizes are in sizing.stet.
import ./faces { Font }
import ./paper { Dials, Era }

pub type Align = left | center | right | justified

pub data Period {
  year: Int,
  title: Str,
  price: Str,
  nameplate: Font,
  // Headlines take turns between the first two, until they're loud enough for the third. So
  // the two have letters of the same height, and the third's are no shorter.
  headline: Font,
  other_headline: Font,
  loud_headline: Font,
  subheading: Font,
  label: Font,
  headline_align: Align = :center,
  text_align: Align = :justified,
}

pub fn period(era: Era) -> Period {
  match era {
    :victorian => Period {
      year: 1888,
      title: "Victorian",
      price: "One Penny",
      nameplate: Font { face: :blackletter },
      headline: Font { face: :slab, stretch: 78, is_capitals: true },
      other_headline: Font { face: :slab, stretch: 78, is_capitals: true },
      loud_headline: Font { face: :slab, stretch: 72 },
      subheading: Font { face: :serif_bold },
      label: Font { face: :serif, is_capitals: true },
    }
    :jazz_age => Period {
      year: 1927,
      title: "Jazz Age",
      price: "Two Cents",
      nameplate: Font { face: :blackletter },
      headline: Font { face: :serif_bold, stretch: 90 },
      other_headline: Font { face: :serif_bold_italic, stretch: 94 },
      loud_headline: Font { face: :poster, stretch: 70 },
      subheading: Font { face: :serif_italic },
      label: Font { face: :serif_bold, is_capitals: true },
    }
    :postwar => Period {
      year: 1958,
      title: "Postwar",
      price: "Five Cents",
      nameplate: Font { face: :slab, stretch: 92, is_capitals: true },
      headline: Font { face: :sans_bold, stretch: 84 },
      other_headline: Font { face: :sans_bold_italic, stretch: 84 },
      loud_headline: Font { face: :sans_bold_italic, stretch: 76 },
      subheading: Font { face: :sans },
      label: Font { face: :sans_bold, stretch: 90 },
      headline_align: :left,
    }
    :tabloid => Period {
      year: 1985,
      title: "Tabloid",
      price: "Only 20p",
      nameplate: Font { face: :sans_bold_italic, stretch: 88, is_capitals: true },
      headline: Font { face: :poster, stretch: 80 },
      other_headline: Font { face: :slab, stretch: 86 },
      loud_headline: Font { face: :poster, stretch: 68 },
      subheading: Font { face: :sans_bold },
      label: Font { face: :sans_bold, stretch: 90, is_capitals: true },
      headline_align: :left,
    }
    :modern => Period {
      year: 2020,
      title: "Modern",
      price: "Priceless",
      nameplate: Font { face: :serif_bold },
      headline: Font { face: :serif_bold },
      other_headline: Font { face: :serif },
      loud_headline: Font { face: :sans_bold, stretch: 90 },
      subheading: Font { face: :sans },
      label: Font { face: :sans_bold },
      headline_align: :left,
      text_align: :left,
    }
  }
}

const first_loud_stop = 8

// This is loud enough for color and the loud face, in the masthead's corner or the lead's headline.
pub fn is_loud(dials: Dials) -> Bool { dials.loudness >= first_loud_stop }

// As the dial turns, capitals and then the loud face spread down from the lead story. So a lesser
// headline is never the only one in capitals, unless a story has been given its own loudness.
pub fn headline_font(dials: Dials, rank: Int) -> Font {
  fonts = period(dials.era)
  font = if rank <= dials.loudness - first_loud_stop {
    fonts.loud_headline
  } else if rank % 3 == 2 {
    fonts.other_headline
  } else {
    fonts.headline
  }

  Font { ..font, is_capitals: fonts.headline.is_capitals or rank < dials.loudness - 5 }
}

// The lead has half the page's width or more. Once it's loud, it's a banner across all of it.
pub fn least_span(dials: Dials, rank: Int) -> Size {
  if rank > 0 { 1 } else if dials.loudness >= 6 { dials.columns } else { (dials.columns + 1) / 2 }
}
