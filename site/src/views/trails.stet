// A tab for each possession, with as much of its trail as the reader has bookmarked.
import widgets/tabs
import ../diary/calendar { Span }
import ../diary/cast { Possession }
import ../following
import ../hunt/trail { Link, Step }
import ../progress
import ../prose/dates
import ../prose/grammar { at }
import ../reading
import ./drawings { PossessionDoodle }
import ./help { FirstSteps }
import ./offers { DemandNote }

pub view Trails(on.turn_page) {
  <section class="trails ink-{following.thing.name}" aria-label="Bookmarks">
    <tabs.Tabs
      id="trails"
      aria-label="Possessions"
      items={Possession.all}
      selected={following.thing}
      on.select={following.follow(value)}
    >
      view label(possession) {
        <span data-tip={possession.name}><PossessionDoodle possession={possession}/></span>
        <span class="sr-only">{possession.name}</span>
      }
    </tabs.Tabs>
    <tabs.Panel id="trails">
      <h2>"The trail of the {following.thing.name}"</h2>
      <DemandNote on.turn_page={on.turn_page()}/>
      <ol class="trail">
        for i, link in following.links key i {
          <TrailLink
            link={link}
            on.choose={
              look_up(link)
              on.turn_page()
            }
          />
        }
      </ol>
      if progress.bookmarks.is_empty() { <FirstSteps/> }
    </tabs.Panel>
  </section>
}

fn look_up(link: Link) {
  match link {
    :found(step) => reading.turn_to(step.span())
    :gap(_, lead) => reading.open(lead)
  }
}

view TrailLink(link: Link, on.choose) {
  match link {
    :found(step) => <li class="found">
      <button class="plain" on.click={on.choose()}>
        <span>{caption(step, following.thing)}</span>
        <small>{dates.short(Span.around(step.moment, :year))}</small>
      </button>
      if step.move.to is :inside(container) and container != following.thing {
        <button class="link" on.click={following.follow(container)}>
          "Follow the {container.name}"
        </button>
      }
    </li>
    :gap(step_count, lead) => <li class="gap">
      <button class="plain" on.click={on.choose()}>
        <span>"{step_count.with_noun("step", "steps")} to find"</span>
        <small>"Try {dates.in_words(lead)}"</small>
      </button>
    </li>
  }
}

// What the step meant for this possession.
fn caption(step: Step, possession: Possession) -> Text {
  match step.move.to {
    :home => "Came home"
    :held_by(neighbor) => "Went to {neighbor.title}"
    :lost(place) => "Lost {at(place)}"
    :inside(container) if container == possession => "Had the {step.move.possession.name} put in it"
    :inside(container) => "Tucked inside the {container.name}"
  }
}
