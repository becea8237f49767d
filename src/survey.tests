test "an outline has titles without positions, and paths for namesakes" {
  listing: List<Text> = [
    "01-Basics/",
    "01-Basics/01-Quiz/",
    "01-Basics/02-#1 Tip/",
    "01-Basics/05-Quiz/",
    "02-10-Minute Drills/",
    "2024-Archive/",
    "3D Models/",
    "3D Models/01-Cube/",
  ]
  expect outline_of(Course.new(listing, "-")) == """
    Basics
      Quiz <- 01-Basics/01-Quiz
      "#1 Tip"
      Quiz <- 01-Basics/05-Quiz
    10-Minute Drills
    # "2024-Archive" is left out, since its number may be part of its title.

    """
}
