//! A small DJ's program. It has no audio, but does all else that a real one would.
use stet_mixer::{Decks, Track};

pub mod party;

/// Stands for the audio: one deck that's playing, and one that's loaded.
#[derive(Default)]
pub struct Player {
    pub playing: Option<Track>,
    pub loaded: Option<Track>,
}

impl Player {
    /// Makes the decks match what the mixer asks for, and returns the track that this started.
    pub fn follow(&mut self, decks: Decks) -> Option<&Track> {
        // Whole tracks are compared, since a song that starts again has the same id.
        let has_changed = self.playing != decks.playing;
        self.playing = decks.playing;
        self.loaded = decks.preload;
        self.playing.as_ref().filter(|_| has_changed)
    }
}

/// The time on the wall, for a party that began at eight.
pub fn clock(now: u32) -> String {
    format!("{}:{:02}:{:02}", 8 + now / 3600, now / 60 % 60, now % 60)
}
