test "each edit that covers anything gets a row, after the others and in the order made" {
  edits = [
    Coverage { action: :reject, note: "", rows: [12, 40, 41, 42, 43], missing: 0 },
    Coverage { action: :reject, note: "Gone", rows: [], missing: 2 },
    Coverage { action: :keep, note: "Outfall pipe", rows: [5, 6], missing: 1 },
    Coverage { action: :strike_out, note: "False zero", rows: [2], missing: 0 },
  ]

  nothing = Reduction { profiles: [], rejects: [] }
  usual = corrections_made(Settings {}, nothing, none, 1, [])
  expect corrections_made(Settings {}, nothing, none, 1, edits)
    == usual + [
      Entry { label: "Edit", text: "rejected soundings 12 40-43" },
      Entry { label: "Edit", text: "kept soundings 5-6 (Outfall pipe)" },
      Entry { label: "Edit", text: "struck out gauge readings 2 (False zero)" },
    ]
}
