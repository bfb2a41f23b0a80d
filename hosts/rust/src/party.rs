//! A made-up bar mitzvah. The tempos and lengths are rough.
use crate::Player;
use stet_mixer::{Crowding, Mixer, Plan, Song};

pub type Result<T> = std::result::Result<T, Box<dyn std::error::Error>>;

const MINUTE: u32 = 60;
pub const LENGTH: u32 = 100 * MINUTE;
pub const HORA_AT: u32 = 45 * MINUTE;
pub const SPEECH_STARTS: u32 = 30 * MINUTE;
pub const SPEECH_ENDS: u32 = 47 * MINUTE;
pub const HORA_HELD: u32 = 40 * MINUTE;
pub const HORA_CUED: u32 = 56 * MINUTE;
pub const CANDLES_CUED: u32 = 80 * MINUTE;

/// A song's id, tempo, length and energy.
type Row = (&'static str, u16, u32, i64);

const GRANDPARENTS_WANT: &[Row] = &[
    ("Sway", 123, 165, 2),
    ("Moon River", 90, 165, 1),
    ("Bei Mir Bistu Shein", 170, 190, 4),
    ("Fly Me to the Moon", 119, 150, 2),
    ("The Twist", 156, 155, 4),
    ("Tumbalalaika", 100, 200, 2),
    ("Rock Around the Clock", 180, 130, 5),
    ("Sweet Caroline", 126, 200, 3),
    ("Dance Me to the End", 130, 270, 2),
    ("Mack the Knife", 165, 185, 3),
];
const PARENTS_WANT: &[Row] = &[
    ("September", 126, 215, 4),
    ("Hey Ya!", 160, 235, 5),
    ("Crazy in Love", 99, 235, 4),
    ("Wonderwall", 87, 255, 2),
    ("Mr. Brightside", 148, 220, 5),
    ("Billie Jean", 117, 290, 3),
    ("Dancing Queen", 101, 230, 3),
    ("One Week", 113, 170, 4),
];
const CLASSMATES_WANT: &[Row] = &[
    ("Baby Shark", 115, 100, 4),
    ("APT.", 149, 170, 5),
    ("Golden", 123, 195, 4),
    ("Espresso", 104, 175, 3),
    ("Hot to Go!", 140, 185, 5),
    ("Blinding Lights", 171, 200, 4),
    ("Levitating", 103, 200, 4),
    ("Party Rock Anthem", 130, 260, 5),
    ("Dynamite", 114, 200, 4),
    ("Cupid Shuffle", 144, 230, 4),
    ("God's Plan", 77, 200, 2),
    ("Shake It Off", 160, 220, 5),
];
const OTHERS: &[Row] = &[
    ("Siman Tov", 140, 180, 5),
    ("Hava Nagila", 150, 300, 5),
    ("Sunrise, Sunset", 84, 210, 1),
    ("Chicken Dance", 110, 160, 3),
    ("Celebration", 122, 220, 4),
    ("Uptown Funk", 115, 265, 4),
    ("Mambo No. 5", 174, 220, 4),
    ("Stayin' Alive", 104, 240, 3),
    ("Shout", 138, 260, 5),
];

/// Everything that's known before the doors open.
pub fn prepare() -> Result<Mixer> {
    let mut mixer = Mixer::new(&["grandparents".into(), "parents".into(), "classmates".into()])?;
    for &(id, tempo, length, energy) in
        [OTHERS, GRANDPARENTS_WANT, PARENTS_WANT, CLASSMATES_WANT].into_iter().flatten()
    {
        mixer.add_song(&Song { id: id.into(), tempo, length, energy })?;
    }

    for (group, size, wanted) in [
        ("grandparents", 2, GRANDPARENTS_WANT),
        ("parents", 8, PARENTS_WANT),
        ("classmates", 30, CLASSMATES_WANT),
    ] {
        for number in 0..size {
            let guest = format!("{group} {number}");
            mixer.add_guest(&guest, group)?;
            for song in &wanted[..wanted.len() - number % wanted.len()] {
                mixer.request(&guest, song.0)?;
            }
        }
    }

    mixer.ban("Chicken Dance")?;
    mixer.plan_moment(&Plan {
        name: "hora".into(),
        songs: vec!["Siman Tov".into(), "Hava Nagila".into()],
        at: HORA_AT,
        build_up: 20 * MINUTE,
    })?;
    mixer.plan_moment(&Plan {
        name: "candles".into(),
        songs: vec!["Sunrise, Sunset".into()],
        at: 90 * MINUTE,
        build_up: 0,
    })?;
    Ok(mixer)
}

/// Tells the mixer what happens in this second, if anything, and returns a line about it.
pub fn report(mixer: &mut Mixer, player: &Player, now: u32) -> Result<Option<String>> {
    let news = match (now, &player.playing) {
        (MINUTE, _) => {
            mixer.ban("Baby Shark")?;
            "the family bans Baby Shark".into()
        }
        (SPEECH_STARTS, _) => {
            mixer.start_speech()?;
            "Uncle Morty will say just a few words".into()
        }
        (HORA_HELD, _) => {
            mixer.hold_moment("hora")?;
            "nobody can find the photographer, so the hora is held".into()
        }
        (SPEECH_ENDS, _) => {
            mixer.end_speech()?;
            mixer.report_floor(Crowding::Empty)?;
            "he sits down, two minutes after the hora was due".into()
        }
        (3000, _) => {
            mixer.report_floor(Crowding::Packed)?;
            "the floor is packed".into()
        }
        (HORA_CUED, _) => {
            mixer.cue_moment("hora")?;
            "the photographer and the chairs are here, and the family cues the hora".into()
        }
        (4000, _) => {
            mixer.report_floor(Crowding::Dancing)?;
            "there's room to dance again".into()
        }
        (4200, Some(track)) => {
            mixer.skip(&track.song.id)?;
            format!("the DJ skips {}", track.song.id)
        }
        (CANDLES_CUED, _) => {
            mixer.cue_moment("candles")?;
            "the family wants the candles now".into()
        }
        _ => return Ok(None),
    };
    Ok(Some(news))
}
