//! Tries the library on far more songs and guests than a real party has.
use std::collections::{HashMap, HashSet};
use std::{sync::Mutex, thread, time::Instant};
use stet_mixer::{Mixer, Plan, Song};

const GROUPS: [&str; 3] = ["grandparents", "parents", "classmates"];

fn id(number: u32) -> String {
    format!("/music/library/track {number:06}.flac")
}

fn mixer_with(songs: u32, guests: u32) -> Mixer {
    let mut mixer = Mixer::new(&GROUPS.map(String::from)).unwrap();
    for number in 0..songs {
        let song = Song {
            id: id(number),
            tempo: 60 + (number * 37 % 120) as u16,
            length: 150 + number % 150,
            energy: 1 + i64::from(number / 7 % 5),
        };
        mixer.add_song(&song).unwrap();
    }
    for guest in 0..guests {
        mixer.add_guest(&guest.to_string(), GROUPS[guest as usize % 3]).unwrap();
    }
    mixer
}

#[test]
fn a_huge_party_gets_six_hours_of_different_songs() {
    let mut mixer = mixer_with(100_000, 1000);
    for request in 0..20_000 {
        mixer.request(&(request % 1000).to_string(), &id(1 + request * 7 % 5000)).unwrap();
    }
    let hora = Plan { name: "hora".into(), songs: vec![id(0)], at: 7200, build_up: 900 };
    mixer.plan_moment(&hora).unwrap();

    let started = Instant::now();
    let (mut now, mut heard) = (0, HashSet::new());
    while now < 6 * 3600 {
        let decks = mixer.tick(now).unwrap();
        assert!(heard.insert(decks.playing.unwrap().song.id));
        now = decks.preload.unwrap().starts_at;
    }
    println!("{:?} for each change of song", started.elapsed() / heard.len() as u32);
    assert!(heard.contains(&id(0)));
}

#[test]
fn a_crowd_that_keeps_asking_hears_its_hits_again_but_never_within_the_hour() {
    let mut mixer = mixer_with(100_000, 1000);
    let (mut now, mut ended, mut encores) = (0, HashMap::new(), 0);
    while now < 6 * 3600 {
        let decks = mixer.tick(now).unwrap();
        for guest in 0..1000 {
            let hit = id(guest % 10);
            let has_rested = ended.get(&hit).is_none_or(|end| now >= end + 3600);
            assert_eq!(mixer.request(&guest.to_string(), &hit).is_ok(), has_rested);
        }

        let song = decks.playing.unwrap().song;
        if let Some(end) = ended.insert(song.id, now + song.length) {
            assert!(now >= end + 3600);
            encores += 1;
        }
        now += song.length;
    }
    assert!(encores >= 30, "{encores}");
}

#[test]
fn a_huge_catalog_fills_an_evening_without_requests() {
    let mut mixer = mixer_with(100_000, 0);
    let started = Instant::now();
    let mut now = 0;
    for _ in 0..50 {
        now = mixer.tick(now).unwrap().preload.unwrap().starts_at;
    }
    println!("{:?} for each change of filler", started.elapsed() / 50);
}

#[test]
fn a_thousand_held_moments_are_listed_in_order_and_never_play() {
    let mut mixer = mixer_with(100_000, 0);
    for number in 0..1000 {
        let (name, songs) = (number.to_string(), vec![id(2 * number), id(2 * number + 1)]);
        mixer.plan_moment(&Plan { name, songs, at: 10 * (1000 - number), build_up: 900 }).unwrap();
        mixer.hold_moment(&number.to_string()).unwrap();
    }

    let started = Instant::now();
    let mut now = 0;
    for _ in 0..50 {
        let decks = mixer.tick(now).unwrap();
        assert!(decks.playing.unwrap().song.id >= id(2000));
        now = decks.preload.unwrap().starts_at;
        let openers = mixer.held_moments().unwrap().into_iter().map(|held| held.song.id);
        assert!(openers.eq((0..1000).rev().map(|number| id(2 * number))));
    }
    println!("{:?} for each change of song and list of holds", started.elapsed() / 50);
}

#[test]
fn a_warm_up_is_reported_to_end_with_the_last_song_of_a_huge_catalog() {
    let mut mixer = mixer_with(100_000, 0);
    for number in 0..1000 {
        let (name, songs) = (number.to_string(), vec![id(number)]);
        mixer.plan_moment(&Plan { name, songs, at: 300 + number, build_up: 900 }).unwrap();
    }
    for number in 1000..100_000 {
        mixer.ban(&id(number)).unwrap();
    }
    let last = Song { id: "last".into(), tempo: 120, length: 150, energy: 5 };
    mixer.add_song(&last).unwrap();
    mixer.start_speech().unwrap();
    mixer.tick(0).unwrap();
    mixer.end_speech().unwrap();
    assert_eq!(mixer.tick(200).unwrap().playing.unwrap().song, last);
    mixer.add_song(&Song { id: "spare".into(), ..last }).unwrap();
    assert_eq!(mixer.next_moment().unwrap().unwrap().due, 440);

    mixer.ban("spare").unwrap();
    let started = Instant::now();
    assert_eq!(mixer.next_moment().unwrap().unwrap().due, 350);
    println!("{:?} to find that no other song is left", started.elapsed());
    assert_eq!(mixer.tick(350).unwrap().playing.unwrap().song.id, id(0));
}

#[test]
fn phones_that_repeat_a_request_at_once_add_no_weight() {
    let mut mixer = mixer_with(3, 6);
    mixer.start_speech().unwrap();
    for guest in ["0", "3"] {
        mixer.request(guest, &id(1)).unwrap();
    }

    let mixer = Mutex::new(mixer);
    thread::scope(|scope| {
        for _ in 0..8 {
            scope.spawn(|| {
                (0..500).for_each(|_| mixer.lock().unwrap().request("0", &id(2)).unwrap())
            });
        }
        for now in 0..500 {
            assert_eq!(mixer.lock().unwrap().tick(now).unwrap().preload.unwrap().song.id, id(1));
        }
    });

    let mut mixer = mixer.into_inner().unwrap();
    mixer.end_speech().unwrap();
    assert_eq!(mixer.tick(500).unwrap().playing.unwrap().song.id, id(1));
}
