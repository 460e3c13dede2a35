// The paper that a first visit shows, so that there's something to turn the dials on.
import ./press/paper { Masthead, Paper, Picture, Story }

pub fn retirement() -> Paper {
  masthead = Masthead {
    name: "The Hartley Herald",
    motto: "All the news that the family will admit to",
    place: "Maple Falls",
    date: "Saturday, June 12",
  }

  Paper { masthead, stories: [lead, garden, cake, reunion, cat, record, stapler, letter] }
}

const lead = Story {
  id: 1,
  headline: "Margaret Retires at Last",
  subheading: "Beloved teacher rings the final bell after 41 years; town wonders who will correct its grammar",
  byline: "By a Former Pupil",
  picture: Picture {
    source: :engraving(:schoolhouse),
    caption: "Mrs. Hartley leaves the building, at a walk.",
  },
  body: """
    Margaret Hartley put down her red pen at ten past three on Friday, straightened it, and walked out of Maple Falls School for the last time. She turned back only once, to tell someone not to run.
    In 41 years she taught some 1,200 children to read, among them the mayor, both dentists and the author of this report. A crowd of former pupils lined the steps in alphabetical order without being asked.
    “I have enjoyed every day of it,” Mrs. Hartley said, “apart from the recorder concerts.”
    Colleagues recall that she never once raised her voice, having found that one eyebrow would do. The eyebrow is to be retired with her.
    She came to the school at 23, meaning to stay for a year. Since then she has seen off seven principals, three kinds of mathematics and a hamster named Gerald, whose several successors were also named Gerald, and need not be discussed.
    The mayor, in a short address, called her the best thing that ever happened to the town. She thanked him warmly and gave the speech a B plus.
    Her family, who have had to share her with the third grade for four decades, say that they are proud beyond words and glad to have her back.
    Asked how she will spend Monday morning, she said that she means to drink an entire cup of tea while it is still hot.
    """,
}

const garden = Story {
  id: 2,
  headline: "Husband Braces for Weekday Supervision",
  subheading: "Shed declared a neutral zone",
  body: """
    Walter Hartley, who has had the house to himself since his own retirement, spent Friday putting things back where they are supposed to go.
    “We are all delighted,” he said, reading from a card. He denied that the list on the refrigerator now runs to a second page, and was then shown the third.
    Talks about the thermostat resume on Tuesday.
    """,
}

const cake = Story {
  id: 3,
  headline: "Giant Cake Crosses Town Under Escort",
  picture: Picture { source: :engraving(:cake), caption: "Its good side." },
  body: """
    A lemon cake of three stories was moved from Aunt June’s kitchen to the church hall this morning at a speed of four miles an hour.
    One corner was found to be missing on arrival. Uncle Ray, who rode in the back, is helping with inquiries and says that he does not want any lunch.
    """,
}

const reunion = Story {
  id: 4,
  headline: "Cousins Pour In From Five States",
  byline: "By the Travel Desk",
  body: """
    Every spare bed in the county is taken, and two nephews have been issued a canoe. The Ohio party arrived first and has been describing its route ever since.
    Guests are reminded that they have all grown, and will be told so.
    """,
}

const cat = Story {
  id: 5,
  headline: "Cat Not Consulted",
  body: """
    Biscuit, 12, learned of the retirement from this newspaper. Sources close to the sofa say that he has had the sunny cushion from nine to four for years, and does not intend to share it now.
    """,
}

const record = Story {
  id: 6,
  headline: "Granddaughter Loses Tooth, Turns Profit",
  body: """
    Nora, 6, reports a gain of one dollar on the week. She has identified three more teeth that could be brought to market by Christmas.
    """,
}

const stapler = Story {
  id: 7,
  headline: "Missing Stapler Found",
  body: """
    The staff room stapler, unseen since 1998, has turned up in a certain desk. No charges will be brought.
    """,
}

const letter = Story {
  id: 8,
  headline: "A Letter to the Editor",
  body: """
    Sir, I was told in 1989 that I would thank Mrs. Hartley one day for making me do it over again neatly. I have held out as long as I could.
    Thank you. Yours, Tommy, back row.
    """,
}
