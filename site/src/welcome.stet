// What a visitor sees.
import icons { Icon }
import ./sign_in { SignInForm }

pub view Welcome() {
  <main class="welcome">
    <section class="curtain dark">
      <Icon name={icons.drama}/>
      <h1>"Who Knows What Onstage"</h1>
      <p>
        "Follow each secret through your play, scene by scene, and catch the character who acts on something that they haven't yet learned."
      </p>
      <ul>
        <li>"Keep the performance and story time apart, so that flashbacks work."</li>
        <li>"Drag a scene, and watch the gaps open and close."</li>
        <li>"Let your script adviser leave notes, and see where the audience is ahead."</li>
      </ul>
    </section>
    <section><SignInForm/></section>
  </main>
}
