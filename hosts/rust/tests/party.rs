//! Runs the made-up party, and checks what its guests would have heard.
use dj::{party, Player};
use stet_mixer::{Reason, Track, Transition};

/// What played in each second.
fn evening() -> Vec<Option<Track>> {
    let mut mixer = party::prepare().unwrap();
    let mut player = Player::default();
    let mut seconds = Vec::new();
    for now in 0..party::LENGTH {
        let loaded = player.loaded.clone();
        let standing_by = player.standing_by.clone();
        let news = party::report(&mut mixer, &player, now).unwrap();
        if let Some(started) = player.follow(mixer.tick(now).unwrap()) {
            if now > 0 && news.is_none() {
                assert_eq!(Some(started), loaded.as_ref(), "it wasn't preloaded");
            }
            if now == party::HORA_CUED {
                assert_eq!(standing_by, [started.song.clone()], "it wasn't standing by");
            }
        }
        player.stand_by(mixer.held_moments().unwrap());
        seconds.push(player.playing.clone());
    }
    seconds
}

fn first_heard(seconds: &[Option<Track>], id: &str) -> Option<u32> {
    seconds.iter().flatten().find(|track| track.song.id == id).map(|track| track.starts_at)
}

#[test]
fn the_music_stops_for_the_speech_and_for_nothing_else() {
    for (now, playing) in (0..).zip(evening()) {
        assert_eq!(playing.is_none(), (party::SPEECH_STARTS..party::SPEECH_ENDS).contains(&now));
    }
}

#[test]
fn banned_songs_are_never_heard() {
    let seconds = evening();
    assert_eq!(first_heard(&seconds, "Baby Shark"), None);
    assert_eq!(first_heard(&seconds, "Chicken Dance"), None);
}

#[test]
fn the_hora_and_the_candles_follow_their_cues() {
    let seconds = evening();
    assert_eq!(first_heard(&seconds, "Siman Tov"), Some(party::HORA_CUED));
    assert_eq!(first_heard(&seconds, "Sunrise, Sunset"), Some(party::CANDLES_CUED));
}

#[test]
fn the_floor_stays_lively_from_the_speech_until_the_hora_is_cued() {
    let wait = &evening()[party::SPEECH_ENDS as usize..party::HORA_CUED as usize];
    assert!(wait.iter().flatten().all(|track| track.song.energy >= 4));
}

#[test]
fn without_the_hold_the_hora_follows_a_warm_up() {
    let mut mixer = party::prepare().unwrap();
    let hora_starts = (0..party::HORA_CUED).find(|&now| {
        if now != party::HORA_HELD {
            party::report(&mut mixer, &Player::default(), now).unwrap();
        }
        mixer.tick(now).unwrap().playing.is_some_and(|track| track.song.id == "Siman Tov")
    });
    let warm_up = hora_starts.unwrap() - party::SPEECH_ENDS;
    assert!((240..=360).contains(&warm_up), "{warm_up} seconds");
}

#[test]
fn two_grandparents_get_about_as_much_as_thirty_classmates() {
    let seconds = evening();
    let share = |group: &str| {
        let reason = Reason::Request(group.into());
        seconds.iter().flatten().filter(|track| track.reason == reason).count()
    };
    let longest_song = 300;
    assert!(share("grandparents").abs_diff(share("classmates")) <= longest_song);
    assert!(share("grandparents") >= 20 * 60);
}

#[test]
fn most_songs_are_blended_in() {
    let mut tracks: Vec<Track> = evening().into_iter().flatten().collect();
    tracks.dedup();
    let blends = tracks.iter().filter(|track| track.transition == Transition::Blend).count();
    assert!(4 * blends >= 3 * tracks.len(), "{blends} of {}", tracks.len());
}
