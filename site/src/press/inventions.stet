// The weather and the advertisements, which are all made up.
import random { Rng }
import ./paper { Choices, Emblem, Era, Label, Message, Scale }

// Papers are saved with the titles that were struck out, so a title mustn't be changed or shared.
pub data Blurb { title: Label, text: Message, sign_off: Label, emblem: Emblem }

pub const weather_title: Label = "The Weather"

// It hasn't been struck out or switched off.
pub fn is_wanted(title: Str, choices: Choices) -> Bool {
  is_on = if title == weather_title { choices.has_weather } else { choices.has_advertisements }
  is_on and not choices.struck_out.has(title)
}

fn blurb(emblem: Emblem, title: Label, text: Message, sign_off: Label) -> Blurb {
  Blurb { title, text, sign_off, emblem }
}

const skies: List<(Emblem, Text, Int)> = [
  (:sun, "Fair, with long spells of reminiscing.", 74),
  (:sun, "Bright early, and brighter once the cake is cut.", 70),
  (:cloud, "Cloud at first, lifting after the speeches.", 63),
  (:rain, "Scattered showers, chiefly of compliments.", 58),
  (:wind, "Gusts of laughter, strong near the kitchen.", 61),
  (:snow, "Flurries of confetti, drifting on high ground.", 34),
]

const outlooks: List<Text> = [
  "Eyes may turn misty by evening.",
  "A warm front of relatives is on its way.",
  "Hot air is likely from the head table.",
  "Some fog is expected tomorrow morning.",
  "Pressure is falling steadily.",
]

pub fn weather(scale: Scale, edit rng: Rng) -> Blurb {
  (emblem, sky, usual) = skies[rng.below(skies.size)]
  outlook = outlooks[rng.below(outlooks.size)]
  high = usual + rng.between(-3, 3)
  low = high - rng.between(8, 15)

  // allow(slow-guard): it counts twenty characters, once for each edition.
  temperatures: Label = "High {degrees(high, scale)}, low {degrees(low, scale)}"
  blurb(emblem, weather_title, "{sky} {outlook}", temperatures)
}

// Rounds to the nearest degree.
fn degrees(fahrenheit: Int, scale: Scale) -> Text {
  match scale {
    :fahrenheit => "{fahrenheit}°F"
    :celsius => "{(10 * (fahrenheit - 32) + 9).floor_div(18)}°C"
  }
}

// The period's own advertisements come first, and none comes twice.
pub fn advertisements(era: Era, edit rng: Rng) -> List<Blurb> {
  var dated = of_period(era), others = copy timeless
  rng.shuffle(edit dated)
  rng.shuffle(edit others)
  dated + others
}

fn of_period(era: Era) -> List<Blurb> {
  match era {
    :victorian => [
      blurb(
        :teapot,
        "Dr. Quill’s Tonic",
        "Relieves gout, gloom and the visits of cousins.",
        "Beware of imitations",
      ),
      blurb(
        :bicycle,
        "Safety Bicycles",
        "Both wheels now of the very same size.",
        "Ladies instructed daily",
      ),
      blurb(
        :scissors,
        "Whisker Wax",
        "Holds firm through soup, gale and scandal.",
        "Sixpence the tin",
      ),
    ]
    :jazz_age => [
      blurb(
        :radio,
        "Own a Wireless!",
        "Hear an orchestra without having to feed it.",
        "Easy terms at Bixby’s",
      ),
      blurb(
        :music,
        "Learn to Charleston",
        "Six lessons. Knees supplied by the pupil.",
        "Miss Dot’s Academy",
      ),
      blurb(
        :car,
        "The Marvel Six",
        "Thirty miles an hour, and very often more than once.",
        "Ask for a ride",
      ),
    ]
    :postwar => [
      blurb(
        :cake,
        "Jiffy-Gel",
        "There’s nothing you can’t serve in gelatin.",
        "Now in celery flavor",
      ),
      blurb(
        :car,
        "Longer Fins!",
        "The new Comet arrives a full minute before you do.",
        "See it at Hal’s Motors",
      ),
      blurb(:radio, "Tele-View 17", "Both channels, in glorious gray.", "Walnut cabinet included"),
    ]
    :tabloid => [
      blurb(
        :phone,
        "Go Mobile!",
        "Talk for twenty minutes. Weighs less than a spaniel.",
        "Shoulder strap extra",
      ),
      blurb(:scissors, "Perm Sale", "Twice the height for half the price.", "Curl Up, High Street"),
      blurb(:camera, "Video Club", "Over forty films. Some of them rewound.", "Join today"),
    ]
    :modern => [
      blurb(
        :phone,
        "Ask a Grandchild",
        "Printers soothed and passwords found.",
        "Paid in pancakes",
      ),
      blurb(:teapot, "Slow Coffee", "Order today and enjoy it on Thursday.", "Oat milk extra"),
      blurb(:key, "Smart Doorbell", "It knows who’s there, and it disapproves.", "Updates nightly"),
    ]
  }
}

const timeless: List<Blurb> = [
  blurb(
    :spectacles,
    "Lost",
    "One pair of spectacles, last seen on top of the owner’s head.",
    "Small reward",
  ),
  blurb(
    :armchair,
    "Fine Armchairs",
    "Tested by our own staff, who can’t be woken for comment.",
    "Dozey & Sons",
  ),
  blurb(
    :clock,
    "For Sale",
    "Alarm clock. Much shouted at, and no longer needed.",
    "Any offer taken",
  ),
  blurb(:cake, "Crumb’s Bakery", "Candles counted with the utmost discretion.", "Fresh at seven"),
  blurb(
    :umbrella,
    "Umbrellas",
    "Guaranteed to keep off the rain, if left at home.",
    "Drizzle & Co.",
  ),
  blurb(:camera, "Family Portraits", "We wait until nobody is blinking.", "Allow three days"),
  blurb(
    :flower,
    "Say It With Roses",
    "Whatever it was you did, we have a bunch to match.",
    "Petal & Thorn",
  ),
  blurb(:dog, "Found", "Brown dog. Answers to the sound of cheese.", "Apply at the side door"),
  blurb(
    :ship,
    "See the Sea",
    "It’s still there, and larger than you remember.",
    "Sailings on Saturdays",
  ),
  blurb(:music, "Piano Lessons", "All ages taught. Neighbors consoled.", "Mrs. Sharp, Flat B"),
  blurb(:key, "Wanted", "The lock that goes with the key in the kitchen drawer.", "Box 14"),
  blurb(:book, "Memoirs Improved", "Fish lengthened and hills made steeper.", "By the page"),
  blurb(
    :teapot,
    "Take Tea",
    "It won’t solve the problem, but it will outlast it.",
    "The Copper Kettle",
  ),
  blurb(:scissors, "Barber", "Hair cut while you wait. Search fee for some.", "Next to the bank"),
  blurb(:bicycle, "Tandem for Sale", "Back pedals as good as new.", "Ask for Harold"),
  blurb(:flower, "Free Zucchini", "Please. Bring a wheelbarrow.", "No questions asked"),
  blurb(:book, "Library Notice", "We know that you still have it.", "All is forgiven"),
  blurb(
    :armchair,
    "Hammocks",
    "The career move that you’ve been waiting for.",
    "Trees not included",
  ),
  blurb(:clock, "Speeches Shortened", "Our man coughs politely at five minutes.", "Book early"),
  blurb(
    :car,
    "Driving School",
    "Back-seat course now open to the whole family.",
    "Swerve Brothers",
  ),
  blurb(
    :cake,
    "Recipe Wanted",
    "The real one, with the part that Grandma leaves out.",
    "In strict confidence",
  ),
  blurb(
    :umbrella,
    "Coats Reunited",
    "Left in the wrong one? So did everybody.",
    "Cloakroom, Mondays",
  ),
  blurb(:ship, "Rowboat to Let", "One oar. Ideal for a circular tour.", "By the hour"),
  blurb(
    :dog,
    "Walks Given",
    "Experienced terrier will exercise your grandfather.",
    "References on request",
  ),
]
