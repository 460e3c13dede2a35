{"paper":{"masthead":{"name":"The Hartley Herald","motto":"All the news that the family will admit to","place":"Maple Falls","date":"Saturday, June 12"},"stories":[{"id":1,"headline":"Margaret Retires at Last","subheading":"Beloved teacher rings the final bell after 41 years; town wonders who will correct its grammar","byline":"By a Former Pupil","body":"Margaret Hartley put down her red pen at ten past three on Friday, straightened it, and walked out of Maple Falls School for the last time. She turned back only once, to tell someone not to run.\nIn 41 years she taught some 1,200 children to read, among them the mayor, both dentists and the author of this report. A crowd of former pupils lined the steps in alphabetical order without being asked.\n“I have enjoyed every day of it,” Mrs. Hartley said, “apart from the recorder concerts.”\nColleagues recall that she never once raised her voice, having found that one eyebrow would do. The eyebrow is to be retired with her.\nShe came to the school at 23, meaning to stay for a year. Since then she has seen off seven principals, three kinds of mathematics and a hamster named Gerald, whose several successors were also named Gerald, and need not be discussed.\nThe mayor, in a short address, called her the best thing that ever happened to the town. She thanked him warmly and gave the speech a B plus.\nHer family, who have had to share her with the third grade for four decades, say that they are proud beyond words and glad to have her back.\nAsked how she will spend Monday morning, she said that she means to drink an entire cup of tea while it is still hot.","picture":{"source":{"engraving":"schoolhouse"},"shape":66,"caption":"Mrs. Hartley leaves the building, at a walk."}},{"id":2,"headline":"Husband Braces for Weekday Supervision","subheading":"Shed declared a neutral zone","byline":"","body":"Walter Hartley, who has had the house to himself since his own retirement, spent Friday putting things back where they are supposed to go.\n“We are all delighted,” he said, reading from a card. He denied that the list on the refrigerator now runs to a second page, and was then shown the third.\nTalks about the thermostat resume on Tuesday."},{"id":3,"headline":"Giant Cake Crosses Town Under Escort","subheading":"","byline":"","body":"A lemon cake of three stories was moved from Aunt June’s kitchen to the church hall this morning at a speed of four miles an hour.\nOne corner was found to be missing on arrival. Uncle Ray, who rode in the back, is helping with inquiries and says that he does not want any lunch.","picture":{"source":{"engraving":"cake"},"shape":66,"caption":"Its good side."}},{"id":4,"headline":"Cousins Pour In From Five States","subheading":"","byline":"By the Travel Desk","body":"Every spare bed in the county is taken, and two nephews have been issued a canoe. The Ohio party arrived first and has been describing its route ever since.\nGuests are reminded that they have all grown, and will be told so."},{"id":5,"headline":"Cat Not Consulted","subheading":"","byline":"","body":"Biscuit, 12, learned of the retirement from this newspaper. Sources close to the sofa say that he has had the sunny cushion from nine to four for years, and does not intend to share it now."},{"id":6,"headline":"Granddaughter Loses Tooth, Turns Profit","subheading":"","byline":"","body":"Nora, 6, reports a gain of one dollar on the week. She has identified three more teeth that could be brought to market by Christmas."},{"id":7,"headline":"Missing Stapler Found","subheading":"","byline":"","body":"The staff room stapler, unseen since 1998, has turned up in a certain desk. No charges will be brought."},{"id":8,"headline":"A Letter to the Editor","subheading":"","byline":"","body":"Sir, I was told in 1989 that I would thank Mrs. Hartley one day for making me do it over again neatly. I have held out as long as I could.\nThank you. Yours, Tommy, back row."}],"dials":{"columns":5,"era":"jazz_age","loudness":6},"shuffle":1,"pins":[{"id":3,"rect":{"column":2,"span":2,"top":45,"height":26},"grid":{"columns":5,"rows":71},"is_whole":true},{"id":5,"rect":{"column":4,"span":1,"top":30,"height":10},"grid":{"columns":5,"rows":71},"is_whole":true}],"pins_in_force":[{"id":3,"rect":{"column":2,"span":2,"top":45,"height":26},"grid":{"columns":5,"rows":71},"is_whole":true},{"id":5,"rect":{"column":4,"span":1,"top":30,"height":10},"grid":{"columns":5,"rows":71},"is_whole":true}]},"album":{"photos":{}}}
