// The example in README.md, step by step.
import test_tabs { css }
import server/scenarios
import ./account { signed_in }
import ./helpers/screens { alikes, figures }
import ./main { play }

test "the example in README.md runs as shown" with scenarios, test_tabs {
  set_time_limit(2m)
  play(() => {
    tab = signed_in("admin").open_tab("/")
    tab.click("New round")
    tab.type("Title", "First words")
    for button in ["Create round", "Paste a list"] { tab.click(button) }
    tab.type("One word on each line", "moon = a ŋ a\nroot = a n g a\nsky = ŋ i\nfish = i ŋ")
    for button in ["Add words", "Open for spelling", "Open it", "Start spelling"] {
      tab.click(button)
    }

    for boxes in ["a ng a", "a n g a", "ng i", "i ŋ"] {
      for i, letters in boxes.split(' ').list() { tab.type(css("#letters-{i}"), letters) }
      tab.click("Save and go on")
    }

    for button in ["Close round", "Close it", "Sounds"] { tab.click(button) }
    expect tab.texts(css("li .badge")) == ["Leaning", "Agreed", "Agreed", "Agreed", "Agreed"]
    expect tab.texts(css(".cards > :first-child :is(h2, .bars .tile, .figure)"))
      == ["ŋ", "ng", "67% ×2", "ŋ", "33% ×1"]

    for button in ["Alphabets", "New alphabet"] { tab.click(button) }
    tab.type("What will you call it?", "Everyday")
    tab.click("Create alphabet")
    expect figures(tab) == "10 of 11 91%, 3 of 4 75%, 1 pair"
    expect alikes(tab) == ["anga", "moon", "root", "The same letters divide into different sounds."]
    tab.click("Write ŋ as ŋ")
    expect figures(tab) == "9 of 11 82%, 2 of 4 50%, None"
  })
}
