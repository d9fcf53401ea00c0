package editor 1
  file /usr/bin/edit
  file /usr/share/editor/help
package editor 2
  file /usr/bin/edit
package editor-doc 2
  file /usr/share/editor/help

installation stable
  has editor 1

upgrade release from stable
  install editor 2
  install editor-doc 2
