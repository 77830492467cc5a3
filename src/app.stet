// Everything that the screen shows, and what the coach can do to it. There are no ports here.
import ./advice { Advice, Goal }
import ./feed { Feed }
import ./follower { News }
import ./plates { Rack }
import ./workout { Workout }

pub data App {
  workout: Workout,
  // The state is copied for each event, and a rack can be large.
  rack: Frozen<Rack>,
  goal: Goal,
  feed: Feed = Feed.new(),
}

pub fn App.receive(edit self, news: News, now: Duration) { @feed.receive(news, now, edit @workout) }

pub fn App.receive_failure(edit self, reason: Str, now: Duration) {
  @feed.receive_failure(reason, now, edit @workout)
}

pub fn App.advice(self) -> Advice { advice.advise(@workout.sets, @rack, @goal) }
