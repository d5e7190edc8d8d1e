import test_tabs { css }
import ./building/sample_layouts { written_lot }
import ./driver { copy_link, link_to, open_game }

with test_tabs

test "a lot's link can be copied, even if the lot couldn't be stored" {
  set_time_limit(120s)
  tab = open_game()
  tab.set_storage_full(true)
  tab.visit(link_to(written_lot()))
  expect copy_link(tab) == link_to(written_lot()) and tab.is_visible("Link copied.")
  expect tab.copied()?.starts_with("http") == true
}

test "if copying is refused, the link is shown" with links.CopyPermit = links.LeftToBrowser {} {
  links.CopyPermit.may_copy.answer_next(false)
  tab = open_game(at: link_to(written_lot()))
  for label in ["Lots", "Copy link"] { tab.click(label) }
  expect tab.value(css(".my-lots input")).ends_with(link_to(written_lot()))
  expect tab.is_focused(css(".my-lots input")) and not tab.is_visible("Link copied.")
}
