//! A small DJ's program. It has no audio, but does all else that a real one would.
use stet_mixer::{Decks, Held, Song, Track};

pub mod party;

/// Stands for the audio: one deck that's playing, one that's loaded, and one for each held moment.
#[derive(Default)]
pub struct Player {
    pub playing: Option<Track>,
    pub loaded: Option<Track>,
    pub standing_by: Vec<Song>,
}

impl Player {
    /// Makes the decks match what the mixer asks for, and returns the track that this started.
    pub fn follow(&mut self, decks: Decks) -> Option<&Track> {
        // Whole tracks are compared, since a song that starts again has the same id.
        let has_changed = self.playing != decks.playing;
        self.playing = decks.playing;
        self.loaded = decks.preload;
        self.playing.as_ref().filter(|_| has_changed)
    }

    /// Loads the song that each held moment would start with, since a cue gives no warning.
    pub fn stand_by(&mut self, held: Vec<Held>) {
        self.standing_by = held.into_iter().map(|moment| moment.song).collect();
    }
}

/// The time on the wall, for a party that began at eight.
pub fn clock(now: u32) -> String {
    format!("{}:{:02}:{:02}", 8 + now / 3600, now / 60 % 60, now % 60)
}

/// Has `cargo test` run the README's example.
#[cfg(doctest)]
#[doc = include_str!("../../../README.md")]
struct Readme;
