import test_tabs { css }
import server/scenarios
import ./desk { empty_play }
import ./main { play }

test "a playwright types in her cast, and says who holds a secret" with scenarios, test_tabs {
  play(() => {
    tab = empty_play("ann").open_tab("/cast")
    for name in ["Nora", "Tom", "Edith"] {
      tab.type("New character", name)
      tab.click("Add character")
    }

    tab.click("New secret")
    tab.type("The secret", "The will")
    tab.click(css("dialog label", text: "Edith"))
    tab.click(css("dialog label", text: "Nora"))
    tab.click("Add secret")
    expect tab.texts(css(".characters b")) == ["Nora", "Tom", "Edith"]
    expect tab.texts(css(".secrets small")) == ["Held from the start by Nora and Edith"]

    tab.click("Edit Nora")
    tab.type("Name", "Eleanor")
    tab.click("Save")
    tab.click("Remove Edith")
    tab.click("Remove")
    expect tab.texts(css(".secrets small")) == ["Held from the start by Eleanor"]

    tab.click("Remove The will")
    tab.click("Remove")
    expect tab.count(css(".secrets li")) == 0
  })
}

test "a secret isn't edited or removed from a screen that's out of date" with scenarios {
  play(() => {
    ann = empty_play("ann")
    ann.add_secret("The will")
    seen = ann.secret("The will")
    rename = Edit.of(SecretDetails(seen), SecretDetails { title: "The second will" })
    _ = ann.client.send(Server.secrets.update(ann.id, seen.id, rename))

    late = Edit.of(SecretDetails(seen), SecretDetails { title: "The debt" })
    expect ann.client.send(Server.secrets.update(ann.id, seen.id, late)) fails e
      and e.code == "changed_elsewhere"
    expect ann.client.send(Server.secrets.remove(ann.id, Seen.of(seen))) fails e
      and e.code == "changed_elsewhere"
  })
}

test "a form can still be saved if a character who is ticked in it is removed"
    with scenarios, test_tabs {
  play(() => {
    ann = empty_play("ann")
    ann.add_characters(["Nora", "Tom"])
    tab = ann.open_tab("/cast")
    tab.click("New secret")
    tab.type("The secret", "The will")
    for name in ["Nora", "Tom"] { tab.click(css("dialog label", text: name)) }
    ann.remove_character("Tom")
    expect test_tabs.becomes_true(5s, () => tab.count(css(".cast-picker label")) == 1)
    tab.click("Add secret")
    expect tab.texts(css(".secrets small")) == ["Held from the start by Nora"]
  })
}
