import test_tabs { css }
import server/scenarios
import ./asking
import ./helpers/archive { shelve }
import ./helpers/inquiries { ask_about, reply_to }
import ./helpers/users { joined, volunteer }
import ./main { play }

test "a source lists the unanswered inquiries that need it, and those it was searched for"
    with scenarios, test_tabs {
  play(() => {
    (vi, ann, bo) = (volunteer("vi"), joined("ann"), joined("bo"))
    _ = (ask_about(ann, "Mill", 1881, 1900), ask_about(bo, "Mill", 1885, 1885))
    _ = (ask_about(ann, "Mill", 1891, 1900), ask_about(ann, "Inn", 1881, 1900))
    ann.send(Server.asking.withdraw(ask_about(ann, "Mill", 1882, 1900)))
    reply_to(vi, ask_about(ann, "Mill", 1883, 1900), :answer)
    _ = shelve(vi, "Day book", "Mill", 1870, 1890)

    tab = vi.open_tab("/catalog")
    tab.click("Day book")
    expect tab.texts(css(".facts dd")) == ["Mill", "1870–1890", "Mar 1, 2027"]
    expect tab.texts(css("#to-search :is(a, strong)"))
      == ["Mill, 1881–1900", "10 of 20 years", "Mill, 1885", "1 of 1 year"]
    tab.click("Log a search for bo: Mill")
    tab.click("Save search")
    expect tab.texts(css("#to-search a")) == ["Mill, 1881–1900"]
    expect tab.texts(css("#searched :is(a, .badge)")) == ["Mill, 1885", "Nothing there"]
  })
}
