// The page's state. Every change to the cards goes through `act`.
import ./play/commands { Action }
import ./play/play { Play }
import ./rules/campaign
import ./rules/judge

pub var play = Play(campaign.numbered(1))

pub live layout = @play.shown()
pub live survey = judge.survey(@layout)
pub live is_solved = @play.is_solved()

pub fn act(change: fn(edit Play)) { change(edit @play) }

pub fn run(action: Action) { act(it => commands.apply(edit it, action)) }

// A button that's let go in another window is never reported.
task drop_card_on_blur {
  loop {
    await Window.wait_for(["blur"])
    @play.cancel()
  }
}
