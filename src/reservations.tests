import server/scenarios { write_file }
import ./main { trekshift, with_example }

test "a change within one stay needs no rebooking" with scenarios {
  with_example(() => {
    expect trekshift("insert trek.md --after 8").stdout
      .ends_with("\nNo reservations need changing.\n")
  })
}

test "two bookings with the same words are two reservations" with scenarios {
  with_example(() => {
    write_file(
      "trek.md",
      """
        Day 1: 5 Apr 2027
        Overnight: Jiri
        Day 2: 6 Apr
        Booking: Porter
        Booking: Porter
        Overnight: Jiri
        Day 3: 7 Apr
        Booking: Porter
        """,
    )
    expect trekshift("insert trek.md --after 1").stdout.contains("""
        Booking: Porter
          cancel Tue 6 Apr 2027
          cancel Tue 6 Apr 2027
          book   Wed 7 Apr 2027
          book   Thu 8 Apr 2027
        Lodge: Jiri
      """)
  })
}
