// How things stand since tea, which is after the diary's last page.
import ../diary/ledger { Good }
import ../following
import ../giant
import ../hunt/payments
import ../progress
import ../prose/remarks
import ../reading
import ./drawings { GoodDoodle, PossessionDoodle }

pub view Household() {
  <section class="household" aria-label="Since tea">
    <p class="home-now">
      <i>"Home now"</i>
      for thing in progress.things_home {
        <span role="img" aria-label={thing.name} data-tip={thing.name}>
          <PossessionDoodle possession={thing}/>
        </span>
      }
    </p>
    <p class="left-in-store">
      <i>"Left in store"</i>
      for good in Good.all {
        <span data-tip={good.plural}>
          <GoodDoodle good={good}/>
          <b>"{payments.left(reading.book, progress.recovery.fetched, good)}"</b>
          <span class="sr-only">{good.plural}</span>
        </span>
      }
    </p>
    <p>
      // His request stays in sight here while he's telling of a walk.
      if progress.wanted is some(thing) {
        <button class="link request" on.click={following.follow(thing)}>
          "“{remarks.request(thing)}”"
        </button>
      }
      <button class="encore" on.click={giant.celebrate()}>"Show the ending again"</button>
    </p>
  </section>
}
