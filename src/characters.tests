import server/scenarios
import ../share/details { SecretDetails }
import ./desk { empty_play }
import ./main { play }
import ./secrets

test "a character who is removed holds no secrets, and can't be given one" with scenarios {
  play(() => {
    ann = empty_play("ann")
    ann.add_characters(["Nora", "Tom"])
    ann.add_secret("The will", holders: ["Tom", "Nora", "Tom"])
    expect ann.secret("The will").holders == ann.ids_of(["Nora", "Tom"])

    tom = ann.character("Tom")
    ann.remove_character("Tom")
    expect ann.secret("The will").holders == ann.ids_of(["Nora"])
    stale = SecretDetails { title: "The debt", holders: [tom.id] }
    _ = ann.client.send(Server.secrets.add(ann.id, stale))
    expect ann.secret("The debt").holders.is_empty()
  })
}

test "a cast has room for 40" with scenarios {
  play(() => {
    ann = empty_play("ann")
    for number in 1..=40 { ann.add_characters(["Citizen {number}"]) }
    expect ann.add_characters(["One more"]) fails e
      and e.message == "There's only room for 40 characters in a play."
  })
}
