// What the audience knows, and where that's more than a character does.
import ./knowledge { Point, Story }
import ./script { CharacterId, Scene, SecretId }

// The rule: as a scene opens, the audience knows what was revealed earlier in the performance.
pub spec fn knows(performance: [Scene], secret: SecretId, place: Int) -> Bool {
  any i in 0..performance.size {
    i < place
      and any beat in performance[i].beats { beat.kind is :revealed and beat.secret == secret }
  }
}

// Returns the place in the performance of the scene where the audience learns the secret.
pub fn learning(performance: [Scene], secret: SecretId) -> Size? {
  claim every place: Int {
    knows(performance, secret, place) == (result is some(at) and at < place)
  }

  performance.find_where(scene => scene.first_reveal(secret) is not none)
}

// Says of each scene of the performance whether the audience is ahead of this character there.
pub fn is_ahead(
  performance: [Scene],
  story: Story,
  who: CharacterId,
  secret: SecretId,
) -> List<Bool> {
  claim result.size == performance.size
  claim every place in 0..performance.size {
    result[place] == is_ahead_at(performance, story, who, secret, place)
  }

  // Nobody is ever said to be in the dark about a secret of their own.
  claim if story.holds(who, secret) { not result.has(true) }

  revealed_at = learning(performance, secret) else performance.size
  unaware = story.scenes[..scenes_unaware(story, who, secret)]
  var answers = List<Bool>()
  for place, scene in performance {
    answers.push(
      revealed_at < place and scene.present.has(who) and unaware.any(it => it.id == scene.id)
    )
  }

  answers
}

pub spec fn is_ahead_at(
  performance: [Scene],
  story: Story,
  who: CharacterId,
  secret: SecretId,
  place: Int,
) -> Bool {
  0 <= place < performance.size
    and performance[place].present.has(who)
    and knows(performance, secret, place)
    and enters_unaware(story, who, secret, performance[place])
}

spec fn enters_unaware(story: Story, who: CharacterId, secret: SecretId, scene: Scene) -> Bool {
  any i in 0..story.scenes.size {
    story.scenes[i].id == scene.id and not story.knows(who, secret, Point { scene: i })
  }
}

// Returns how many of the story's scenes open before the character knows the secret.
fn scenes_unaware(story: Story, who: CharacterId, secret: SecretId) -> Size {
  claim result <= story.scenes.size
  claim every i in 0..story.scenes.size {
    (i >= result) == story.knows(who, secret, Point { scene: i })
  }

  match story.learning(who, secret) {
    :from_the_start => 0
    :at(point) => point.scene + 1
    :not_at_all => story.scenes.size
  }
}
