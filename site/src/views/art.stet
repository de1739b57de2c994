// The pictures themselves. Each is drawn once, within 50 of its origin, and faces refer to it by
// id.
import ../rules/pictures { Picture, full_turn }

pub view Gallery() {
  <svg class="gallery" aria-hidden="true">
    <defs>
      for picture in Picture.all {
        <g id="art-{picture.name}" class="art">
          // A picture is its motif, repeated at each period. So it has all the symmetry that the
          // rules say it has.
          for hours in 0..full_turn by picture.period {
            <g transform="rotate({hours * 360 / full_turn})"><Motif picture={picture}/></g>
          }
        </g>
      }
    </defs>
  </svg>
}

view Motif(picture: Picture) {
  match picture {
    :pear => {
      <path d="M0-28q0-10 5-16" fill="none" stroke-width="5"/>
      <path d="M4-36q12-12 24-3q-10 11-24 3z" fill="#3f9b4b"/>
      <path
        d="M0-31c14 0 12 17 20 27c16 18 10 47-20 47s-36-29-20-47c8-10 6-27 20-27z"
        fill="#b5d648"
      />
      <path d="M-19 14q-3 12 5 18" class="shine"/>
    }
    :carrot => {
      <path
        d="M0-20q-22-6-21-21q13 0 16 11q-3-12 5-18q8 6 5 18q3-11 16-11q1 15-21 21z"
        fill="#3f9b4b"
      />
      <path d="M0-23c12 0 19 5 17 16q-4 30-17 54q-13-24-17-54c-2-11 5-16 17-16z" fill="#ff8a24"/>
      <path d="M-16-5h11M14 7h-10M-10 20h9" fill="none"/>
    }
    :fish => {
      <path d="M-20 0l-23-19q6 19 0 38zM-8-17q4-16 22-14l4 14z" fill="#2569b8"/>
      <path d="M-26 0c16-29 54-29 72 0c-18 29-56 29-72 0z" fill="#4aa3f0"/>
      <path d="M17-15q-9 15 0 30M3 1l-12 7" fill="none"/>
      <circle cx="29" cy="-4" r="4" class="ink"/>
    }
    :ice_cream => {
      <path d="M-19-2l19 49l19-49z" fill="#f0b860"/>
      <path d="M-13 12l19 17M-2 4l13 13M13 11l-19 18M2 4l-13 12" fill="none" stroke-width="2"/>
      <path
        d="M-22-14c-8-42 52-42 44 0c10 10-2 21-11 14c-5 8-17 8-22 0c-9 7-21-4-11-14z"
        fill="#ff9ec4"
      />
      <path d="M-12-24q2-9 10-11" class="shine"/>
    }
    :strawberry => {
      <path d="M0-26c22-8 38 4 33 24q-8 32-33 47q-25-15-33-47c-5-20 11-32 33-24z" fill="#ee3a4a"/>
      <path d="M0-32v-13" fill="none" stroke-width="5"/>
      <path d="M0-33l24-3l-8 10l7 10l-15-3l-8 11l-8-11l-15 3l7-10l-8-10z" fill="#3f9b4b"/>
      <path d="M-19-2v3M0 2v3M19-2v3M-11 14v3M11 14v3M0 27v3" stroke="#ffe9a8" stroke-width="4"/>
    }
    :mushroom => {
      <path d="M-11 2l-5 32q16 14 32 0l-5-32z" fill="#fff3dc"/>
      <path d="M-42 1c0-54 84-54 84 0q-42 15-84 0z" fill="#e5413a"/>
      <g fill="#fff" stroke="none">
        <circle cx="-22" cy="-11" r="7"/>
        <circle cx="2" cy="-25" r="7"/>
        <circle cx="20" cy="-8" r="8"/>
      </g>
    }
    :cherries => {
      <path d="M-19 4q4-26 19-44q14 20 18 48" fill="none" stroke-width="4"/>
      <path d="M0-40q18-9 29 6q-18 9-29-6z" fill="#3f9b4b"/>
      <circle cx="-20" cy="17" r="18" fill="#d4203f"/>
      <circle cx="19" cy="22" r="18" fill="#d4203f"/>
      <path d="M-29 14q1-6 6-7M10 19q1-6 6-7" class="shine"/>
    }
    :watermelon => {
      <path d="M-45-15a45 48 0 0 0 90 0z" fill="#3f9b4b"/>
      <path d="M-36-15a36 38 0 0 0 72 0z" fill="#ff5d6c"/>
      <path d="M-20-5l-2 4M0 7v5M20-5l2 4M-8-5v3M8-5v3" stroke-width="4.5"/>
    }
    :cupcake => {
      <path d="M-29 5l8 35h42l8-35z" fill="#4aa3f0"/>
      <path d="M-11 12l3 27M11 12l-3 27" stroke-width="2.5"/>
      <path d="M-29 9c-12-4-7-20 5-20c0-24 48-24 48 0c12 0 17 16 5 20q-29 8-58 0z" fill="#fff8f0"/>
      <circle cy="-35" r="9" fill="#d4203f"/>
    }
    :pizza => {
      <path d="M-29-25q29-14 58 0l-29 71z" fill="#ffd84d"/>
      <path d="M-32-33q32-16 64 0l-4 12q-28-13-56 0z" fill="#d98a3d"/>
      <g fill="#e5413a" stroke-width="2">
        <circle cx="-9" cy="-12" r="7"/>
        <circle cx="10" cy="-3" r="6"/>
        <circle cx="-2" cy="16" r="6"/>
      </g>
    }
    :toffee => {
      <path d="M20 0l23-17q-5 9 2 17q-7 8-2 17z" fill="#fff3dc"/>
      <path d="M0-19a25 19 0 0 1 0 38" fill="#8a4fd6"/>
      <path d="M13-14q-7 14 0 28" class="shine"/>
    }
    :blueberries => {
      <circle cy="-24" r="20" fill="#4a55c8"/>
      <path d="M-5-30h10M0-35v10" stroke="#c9d0ff"/>
    }
    :waffle => {
      <path d="M-1 1v-35h27q8 0 8 8v27" fill="#f5c06a" stroke="none"/>
      <path d="M-2-34h28q8 0 8 8v28" fill="none"/>
      <rect x="5" y="-25" width="20" height="20" rx="4" fill="#c9822f" stroke-width="2.5"/>
    }
    :orange => {
      <path d="M0 0l-12-41h24z" fill="#fff3dc" stroke="none"/>
      <path d="M0-6l-6.5-27q6.5-3 13 0z" fill="#ff9a1f" stroke="none"/>
      <path d="M-10.5-39.1a40.5 40.5 0 0 1 21 0" fill="none" stroke="#ff8a24" stroke-width="5"/>
      <path d="M-11.4-42.5a44 44 0 0 1 22.8 0" fill="none"/>
    }
  }
}
