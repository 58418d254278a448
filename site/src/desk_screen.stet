// The first screen, which has what needs this person's attention.
import icons { Icon }
import ../../src/desk
import ./delegating_forms { AssignDialog }
import ./shell { Shell }

view DeskScreen() at "/" in Shell {
  live mine = await Server.desk.mine()
  var is_assigning = false

  <title>"My desk"</title>
  <main class="flow">
    <header>
      <h1>"My desk"</h1>
      if @mine.may_assign {
        <button class="primary" on.click={@is_assigning = true}>
          <Icon name={icons.plus}/>"Assign work"
        </button>
      }
    </header>
    if @is_assigning {
      <AssignDialog today={@mine.today} on.close={@is_assigning = false}/>
    }
  </main>
}
