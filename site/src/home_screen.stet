// The first screen sends each person on to where they work.
import icons { Icon }
import router
import ../../src/account
import ./layout { Shell }

view Home() at "/" in Shell {
  live me = await Server.account.me()

  task go_to_work {
    restart on @me

    match @me.place.seat {
      :regional_manager | :department(_) => router.replace("/week")
      :store(id) => router.replace("/stores/{id}")
      :waiting => {}
    }
  }

  if @me.place.seat is :waiting {
    <div class="empty">
      <Icon name={icons.hourglass}/>
      <h1>"You're nearly in"</h1>
      <p>
        "Ask the regional manager to give you a department or a store. This page will move on by itself when they have."
      </p>
    </div>
  }
}
