import server/scenarios
import ./office { Kind, add_printer, staff, with_office }

with scenarios

test "a printer's models are sorted into a slot for each colorant" {
  with_office(() => {
    expect add_printer("p1", Kind { models: ["Y", "K1", "M", "C", "K1-XL"] }).status() == 201
    shown = staff().get("/printers/p1")
    expect shown.json_at("has_color") == "true" and shown.int_at("cartridges.size") == 4
    expect shown.json_at("cartridges.0.models") == `["K1","K1-XL"]`
    expect shown.text_at("cartridges.3.colorant") == "yellow"
    expect not shown.body.contains("token")
  })
}

test "a printer that couldn't exist is refused" {
  with_office(() => {
    for kind in [
      Kind { building: "west" },
      Kind { models: ["K9"] },
      Kind { models: ["C"] },
      Kind { models: ["K1", "C"] },
      Kind { papers: [] },
      Kind { papers: ["papyrus"] },
    ] {
      expect add_printer("p1", kind).status() == 400
    }

    expect add_printer("p1").status() == 201
    expect add_printer("p1").status() == 409
  })
}

test "a printer is listed in its own building, until it's retired" {
  with_office(() => {
    _ = add_printer("p1")
    _ = add_printer("p2", Kind { building: "south" })
    expect staff().patch("/printers/p1", `{"papers":["a4","a3"]}`).status() == 200

    listed = staff().get("/buildings/north/printers")
    expect listed.int_at("items.size") == 1 and listed.int_at("items.0.floor") == 1
    expect listed.json_at("items.0.papers") == `["a4","a3"]`

    expect staff().delete("/printers/p1").status() == 204
    expect staff().get("/printers/p1").status() == 404
    expect staff().get("/buildings/north/printers").int_at("items.size") == 0
    expect staff().get("/buildings/west/printers").status() == 404
  })
}
