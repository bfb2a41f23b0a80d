//! Checks that values and errors cross between Rust and the library.
use stet_mixer::{stet, Mixer, Problem, Song};

fn song(id: &str) -> Song {
    Song { id: id.into(), tempo: 120, length: 200, energy: 3 }
}

fn mixer_with(ids: &[&str]) -> Mixer {
    let mut mixer = Mixer::new(&["grandparents".into(), "classmates".into()]).unwrap();
    for id in ids {
        mixer.add_song(&song(id)).unwrap();
    }
    mixer
}

#[test]
fn a_song_comes_back_as_it_was_added() {
    let mut mixer = mixer_with(&["sway"]);
    assert_eq!(mixer.tick(0).unwrap().playing.unwrap().song, song("sway"));
}

#[test]
fn a_refusal_arrives_as_a_problem() {
    let mut mixer = mixer_with(&["sway"]);
    let result = mixer.add_song(&song("sway"));
    assert!(matches!(result, Err(stet::Error::Failed(Problem::DuplicateSong(id))) if id == "sway"));
}

#[test]
fn a_number_out_of_range_is_rejected_and_the_party_goes_on() {
    let mut mixer = mixer_with(&["sway"]);
    for bad in [
        Song { tempo: 0, ..song("bad") },
        Song { length: 0, ..song("bad") },
        Song { energy: 6, ..song("bad") },
    ] {
        assert!(matches!(mixer.add_song(&bad), Err(stet::Error::Call(_))));
    }
    assert!(mixer.tick(0).unwrap().playing.is_some());
}

#[test]
fn a_refusal_can_be_shown_to_a_guest() {
    let mut mixer = mixer_with(&["chicken dance"]);
    mixer.add_guest("ari", "classmates").unwrap();
    mixer.ban("chicken dance").unwrap();
    let problem = mixer.request("ari", "chicken dance").unwrap_err();
    assert_eq!(problem.to_string(), "the family banned chicken dance");
}

#[test]
fn a_ban_says_whether_the_catalog_has_the_song() {
    let mut mixer = mixer_with(&[]);
    assert!(!mixer.ban("chicken dance").unwrap());
    mixer.add_song(&song("chicken dance")).unwrap();
    assert!(mixer.tick(0).unwrap().playing.is_none());
    assert!(mixer.ban("chicken dance").unwrap());
}
