// The first screen sends each person on to where they work.
import router
import ../../src/account
import ./layout { Shell }

view Home() at "/" in Shell {
  live me = await Server.account.me()

  task go_to_work {
    restart on @me

    if @me.place.seat is :regional_manager { router.replace("/stores") }
  }

  if @me.place.seat is :waiting {
    <p class="empty">"The regional manager hasn't given you a department or a store yet."</p>
  }
}
