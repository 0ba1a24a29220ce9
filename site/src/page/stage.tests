import test_tabs { css, wait }
import ../visit { Visit }

with test_tabs

test "an address asks for the same marsh, whatever else it has in it" {
  set_time_limit(8m)
  tab = Visit.undrawn().tab
  tab.click("Paint")
  host = tab.texts(css(".host, .figures"))
  for address in ["/?seed=1&from=mail", "/?from=mail&seed=1", "/?seed=1#shore"] {
    tab.visit(address)
    wait(500ms)
    tab.click("Paint")
    expect tab.texts(css(".host, .figures")) == host
  }
}
