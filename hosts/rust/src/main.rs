//! Runs a made-up party at full speed, and prints what the DJ would play.
use dj::{clock, party, Player};
use stet_mixer::{Reason, Transition};

fn main() -> party::Result<()> {
    let mut mixer = party::prepare()?;
    let mut player = Player::default();

    for now in 0..party::LENGTH {
        if let Some(news) = party::report(&mut mixer, &player, now)? {
            println!("{}  -- {news}", clock(now));
        }

        if let Some(track) = player.follow(mixer.tick(now)?) {
            let song = &track.song;
            let transition = match track.transition {
                Transition::Blend => "blend",
                Transition::Cut => "cut",
            };
            let reason = match &track.reason {
                Reason::Request(group) => group.clone(),
                Reason::Moment(name) => name.to_uppercase(),
                Reason::Filler => "filler".into(),
            };
            println!(
                "{}  {transition:5} {:26} {:3} bpm  {:5}  {reason}",
                clock(now),
                song.id,
                song.tempo,
                "*".repeat(song.energy as usize)
            );
        }
        player.stand_by(mixer.held_moments()?);
    }

    println!();
    for share in mixer.shares()? {
        println!("{:12} {} minutes", share.group, share.seconds_played / 60);
    }
    Ok(())
}
