// The limits that README.md lists, and the way out that it gives for each.
import server/scenarios { write_file }
import /src/main { enter_all, puja, refusal, with_collection }

test "the ways around the README's limits work" with scenarios {
  with_collection(() => {
    write_file("cash.txt", "cash Arjun 500")
    _ = puja("sheet cash.txt")
    expect puja("sheet cash.txt", "2027-09-21").contains("Arjun has -₹1,000 outstanding.")
    expect puja("strike 10").contains("Arjun has -₹500 outstanding.")

    enter_all(["collector Rupo"])
    expect puja("fix 11 collector Rupa")
      == "Entry 11 is now: collector Rupa\nIt was: collector Rupo"
    expect puja("fix 2 collector MITA") == "Entry 2 is now: collector MITA\nIt was: collector Mita"
    expect refusal("fix 2 collector Meeta").starts_with("entry 8 would no longer fit")

    enter_all(["stub 102 51 Kalighat 1", "give 1 Mita --next 103"])
    expect refusal("enter give 1 Rupa --next 102 --late").starts_with("book 1 was already past")
    expect puja("fix 12 stub 102 51 Kalighat 1 --by Rupa").contains("Rupa has ₹51 outstanding.")
  })
}
