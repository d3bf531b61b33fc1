import test_tabs { css, role }
import ./helpers { open_screen, type_part }

with test_tabs

test "only a rename offers a part that's just in reports, and another component starts afresh" {
  (form, part_field, new_field, offered) = each(
    ("Replace a part", "Old part", "New part", "PS-12, PS-18, PS-30 rev B"),
    ("Rename a part", "Part", "New name", "PS-12, PS-18, PS-30 rev B, PS-30 rev A"),
  )
  tab = open_screen("Models")
  tab.click(form)
  expect tab.texts(css("dialog label:nth-child(2) option")).join(", ") == offered

  type_part(tab, new_field, "PS-15")
  tab.type("Component", "Housing")
  expect tab.value(part_field) == "ABS" and tab.value(role(:field, new_field)) == ""
}
