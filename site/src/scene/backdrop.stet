// The sky and the dunes. They run far past the picture's edges, to fill a frame of any shape.
import ./light { Heavens }

pub view Backdrop() {
  <linearGradient id="sky" gradientUnits="userSpaceOnUse" x1="0" y1="-200" x2="0" y2="130">
    <stop offset="0" stop-color="#8cc4dc"/>
    <stop offset="1" stop-color="#f8ecd0"/>
  </linearGradient>
  <rect x="-2000" y="-1200" width="4000" height="1400" fill="url(#sky)"/>
  <Heavens/>
  <path
    fill="#d9ae9a"
    d="M-2000 200V110L-900 90-760 60-690 92-600 104-420 110-380 78-310 72-280 96-230 88-200 52-120 46 90 60 150 38 220 44 250 84 310 80 350 108 620 112 680 70 790 64 850 100 2000 110V200Z"
  />
  <path
    fill="#e9c193"
    d="M-2000 140Q-1100 80-720 132Q-520 92-300 128H260Q420 96 620 136Q900 90 2000 140V1900H-2000Z"
  />
  <path
    fill="#e2b07a"
    d="M-2000 200Q-1000 150-760 210Q-540 140-320 210H340Q560 150 800 214Q1100 160 2000 220V1900H-2000Z"
  />
  <path fill="#d9a168" d="M-2000 380Q-900 280-560 420T0 500 560 430Q900 300 2000 400V1900H-2000Z"/>
  <path fill="#cf935b" d="M-2000 600Q-900 500-560 570T0 690 520 590Q900 520 2000 600V1900H-2000Z"/>
}
