⛓+💥 ⛹+♀ ⛹+♂ ❤+🔥 ❤+🩹 🍄+🟫 🍋+🟩 🏃+♀ 🏃+♀+➡ 🏃+♂ 🏃+♂+➡ 🏃+➡ 🏄+♀ 🏄+♂
🏊+♀ 🏊+♂ 🏋+♀ 🏋+♂ 🏌+♀ 🏌+♂ 🏳+⚧ 🏳+🌈 🏴+☠ 🐈+⬛ 🐕+🦺 🐦+⬛ 🐦+🔥 🐻+❄ 👁+🗨
👨+⚕ 👨+⚖ 👨+✈ 👨+❤+👨 👨+❤+💋+👨 👨+🌾 👨+🍳 👨+🍼 👨+🎓 👨+🎤 👨+🎨 👨+🏫 👨+🏭
👨+🐰+👨 👨+👦 👨+👦+👦 👨+👧 👨+👧+👦 👨+👧+👧 👨+👨+👦 👨+👨+👦+👦 👨+👨+👧 👨+👨+👧+👦
👨+👨+👧+👧 👨+👩+👦 👨+👩+👦+👦 👨+👩+👧 👨+👩+👧+👦 👨+👩+👧+👧 👨+💻 👨+💼 👨+🔧 👨+🔬
👨+🚀 👨+🚒 👨+🤝+👨 👨+🦯 👨+🦯+➡ 👨+🦰 👨+🦱 👨+🦲 👨+🦳 👨+🦼 👨+🦼+➡ 👨+🦽 👨+🦽+➡
👨+🫯+👨 👩+⚕ 👩+⚖ 👩+✈ 👩+❤+👨 👩+❤+👩 👩+❤+💋+👨 👩+❤+💋+👩 👩+🌾 👩+🍳 👩+🍼
👩+🎓 👩+🎤 👩+🎨 👩+🏫 👩+🏭 👩+🐰+👩 👩+👦 👩+👦+👦 👩+👧 👩+👧+👦 👩+👧+👧 👩+👩+👦
👩+👩+👦+👦 👩+👩+👧 👩+👩+👧+👦 👩+👩+👧+👧 👩+💻 👩+💼 👩+🔧 👩+🔬 👩+🚀 👩+🚒 👩+🤝+👨
👩+🤝+👩 👩+🦯 👩+🦯+➡ 👩+🦰 👩+🦱 👩+🦲 👩+🦳 👩+🦼 👩+🦼+➡ 👩+🦽 👩+🦽+➡ 👩+🫯+👩
👮+♀ 👮+♂ 👯+♀ 👯+♂ 👰+♀ 👰+♂ 👱+♀ 👱+♂ 👳+♀ 👳+♂ 👷+♀ 👷+♂ 💁+♀ 💁+♂ 💂+♀
💂+♂ 💆+♀ 💆+♂ 💇+♀ 💇+♂ 🕵+♀ 🕵+♂ 😮+💨 😵+💫 😶+🌫 🙂+↔ 🙂+↕ 🙅+♀ 🙅+♂ 🙆+♀
🙆+♂ 🙇+♀ 🙇+♂ 🙋+♀ 🙋+♂ 🙍+♀ 🙍+♂ 🙎+♀ 🙎+♂ 🚣+♀ 🚣+♂ 🚴+♀ 🚴+♂ 🚵+♀ 🚵+♂
🚶+♀ 🚶+♀+➡ 🚶+♂ 🚶+♂+➡ 🚶+➡ 🤦+♀ 🤦+♂ 🤵+♀ 🤵+♂ 🤷+♀ 🤷+♂ 🤸+♀ 🤸+♂ 🤹+♀
🤹+♂ 🤼+♀ 🤼+♂ 🤽+♀ 🤽+♂ 🤾+♀ 🤾+♂ 🦸+♀ 🦸+♂ 🦹+♀ 🦹+♂ 🧍+♀ 🧍+♂ 🧎+♀
🧎+♀+➡ 🧎+♂ 🧎+♂+➡ 🧎+➡ 🧏+♀ 🧏+♂ 🧑+⚕ 🧑+⚖ 🧑+✈ 🧑+❤+💋+🧑 🧑+❤+🧑 🧑+🌾
🧑+🍳 🧑+🍼 🧑+🎄 🧑+🎓 🧑+🎤 🧑+🎨 🧑+🏫 🧑+🏭 🧑+🐰+🧑 🧑+💻 🧑+💼 🧑+🔧 🧑+🔬 🧑+🚀
🧑+🚒 🧑+🤝+🧑 🧑+🦯 🧑+🦯+➡ 🧑+🦰 🧑+🦱 🧑+🦲 🧑+🦳 🧑+🦼 🧑+🦼+➡ 🧑+🦽 🧑+🦽+➡
🧑+🧑+🧒 🧑+🧑+🧒+🧒 🧑+🧒 🧑+🧒+🧒 🧑+🩰 🧑+🫯+🧑 🧔+♀ 🧔+♂ 🧖+♀ 🧖+♂ 🧗+♀ 🧗+♂
🧘+♀ 🧘+♂ 🧙+♀ 🧙+♂ 🧚+♀ 🧚+♂ 🧛+♀ 🧛+♂ 🧜+♀ 🧜+♂ 🧝+♀ 🧝+♂ 🧞+♀ 🧞+♂ 🧟+♀
🧟+♂ 🫱+🫲
