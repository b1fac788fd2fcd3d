// A small drawing for each kind of box, on a grid of 32 by 32.
import ./groups { Kind }

// A fleet has no kind.
pub view Picture(kind: Kind?, ...svg) {
  <svg class="picture" viewBox="-4 -4 40 40" width="40" height="40" aria-hidden="true" ...>
    <circle cx="16" cy="16" r="20" fill={color(kind)}/>
    <path d={body(kind)} fill="#0b2a3a" fill-rule="evenodd"/>
    <path
      d={lines(kind)}
      fill="none"
      stroke="#0b2a3a"
      stroke-width="1.4"
      stroke-linecap="round"
      stroke-linejoin="round"
    />
  </svg>
}

fn color(kind: Kind?) -> Literal {
  match kind else return "#e6e0d4" {
    :phytoplankton | :seaweed => "#a5e3a0"
    :detritus => "#d4bfa0"
    :zooplankton | :krill | :jellyfish => "#f7e08e"
    :shellfish | :crabs | :squid => "#f9c8a0"
    :small_fish | :large_fish => "#a4dcf5"
    :birds | :seals | :whales => "#d3cbf7"
  }
}

// The parts that are filled in.
fn body(kind: Kind?) -> Str {
  match kind else return "M2 19h28l-5 8H6zM8 11h9v7H8zM10 13v3h5v-3zM10 7h3v3h-3z" {
    :phytoplankton => "M13 10a3 3 0 1 0 .1 0zM18 29q2-9 11-10q-2 9-11 10zM26 6a2 2 0 1 0 .1 0z"
    :seaweed => "M15 30C9 20 20 14 15 2c10 10-1 16 2 28zM12 30C4 25 9 18 4 11c9 5 4 12 8 19zM20 30c0-8 7-9 7-18c4 10-4 11-7 18z"
    :detritus => "M2 27q4-7 9-5q5-6 10-1q6-1 9 6zM9 7a1.6 1.6 0 1 0 .1 0zM17 11a2 2 0 1 0 .1 0zM25 12a1.3 1.3 0 1 0 .1 0zM7 15a1.2 1.2 0 1 0 .1 0z"
    :zooplankton => "M16 6c7 1 6 13 1.5 16l-.5 4h-2l-.5-4C10 19 9 7 16 6zM16 9a1.3 1.3 0 1 0 .1 0z"
    :krill => "M6 12c9-6 21-4 22 6c0 4-2 6-5 8l-1 4l-5-5l5-2c3-4-2-7-6-6c-4 0-8-2-10-5zM12 11a1.2 1.2 0 1 0 .1 0z"
    :shellfish => "M12 24h8l2 4H10z"
    :jellyfish => "M5 15C5 0 27 0 27 15q-11 3-22 0z"
    :crabs => "M7 19c1-8 17-8 18 0c-2 8-16 8-18 0zM6 12C1 10 3 4 6 3v5l4-3c1 3-1 7-4 7zM26 12c5-2 3-8 0-9v5l-4-3c-1 3 1 7 4 7z"
    :small_fish => "M2 10q8-7 17-1l5-4v10l-5-4q-9 6-17-1zM7 8.5a1 1 0 1 0 .1 0zM7 23q8-7 17-1l5-4v10l-5-4q-9 6-17-1zM12 21.5a1 1 0 1 0 .1 0z"
    :squid => "M16 0l7 8l-3 1v11h-8V9L9 8zM14.3 16a1 1 0 1 0 .1 0zM17.7 16a1 1 0 1 0 .1 0z"
    :large_fish => "M0 16q4-6 11-6l4-4l4 5l6 3l7-5l-2 7l2 7l-7-5l-6 3l-3 4l-3-3q-9 1-13-6zM6.5 13.5a1.3 1.3 0 1 0 .1 0z"
    :birds => "M1 10l5-2c2-6 9-4 8 2v2c6 0 10 3 17 3l-7 5c-7 5-19 3-17-9zM9.5 6.5a1 1 0 1 0 .1 0z"
    :seals => "M3 8l4-3c5-3 8 1 8 6c1 4 7 5 11 10l5-3l-1 5l2 4H16l1-4l-5 5H6l3-4c-4-4-2-9-2-13zM9.5 6.2a1 1 0 1 0 .1 0z"
    :whales => "M1 19c0-9 12-8 17-4c4 3 7 2 7-2l-4-4l5 1l5-3l-2 6c0 9-7 12-13 12l1 4l-6-4c-6 0-10-1-10-6zM8 18a1.1 1.1 0 1 0 .1 0z"
  }
}

fn lines(kind: Kind?) -> Str {
  match kind else return "M21 19V4l7 12" {
    :phytoplankton =>
      "M13 4a9 9 0 1 0 .1 0zM13 4v3M13 19v3M4 13h3M19 13h3M7 7l2 2M17 17l2 2M7 19l2-2M17 9l2-2"
    :detritus => "M15 3l3 3M22 7l3-2M12 15l1 2"
    :zooplankton => "M15 7Q6 3 2 14M17 7q9-4 13 7M16 25l-3 6M16 25l3 6M12 16l-4 3M20 16l4 3"
    :krill => "M7 12Q-1 6 14 3M7 12q-6 2-4 9M11 16l-2 5M14 17l-1 5M18 17l-1 4"
    :shellfish => "M12 24L3 15C5 1 27 1 29 15l-9 9M16 24V5M14 24L9 7M18 24l5-17"
    :jellyfish => "M9 17q-3 4 0 6t-1 6M14 17q-2 4 0 7t0 6M18 17q2 4 0 7t0 6M23 17q3 4 0 6t1 6"
    :crabs => "M9 17l-3-5M23 17l3-5M8 19l-6 2M24 19l6 2M9 22l-4 5M23 22l4 5M14 14v-3M18 14v-3"
    :squid => "M13 20q0 7-7 7M15 20q0 8-3 11M17 20q0 8 3 11M19 20q0 7 7 7"
    :birds => "M14 22v7h-3M18 22v7h-2"
    :whales => "M9 9Q9 4 5 4M9 9q0-5 4-5"
    :seaweed | :small_fish | :large_fish | :seals => ""
  }
}
