// What a visitor sees.
import ./equipment_views { ParkScene }
import ./sign_in { SignInForm }

pub view Welcome() {
  <main class="welcome">
    <div class="pitch">
      <div>
        <h1>"The Next Easier Move"</h1>
        <p>
          "Tick what you can do and choose today's park. We'll find your next step on its bars."
        </p>
      </div>
      <ParkScene items={[:low_bar, :high_bar, :wall_bars, :parallel_bars, :rings]}/>
    </div>
    <div class="door"><SignInForm/></div>
  </main>
}
